// What someone has asked to have done with the colors and walls. An errand may have to wait for
// the rooms to be found, and then those that were asked for later wait behind it.
import ./downloads { Content }
import ./rules/color { Color }
import ./rules/fence { Fence }
import ./rules/point { Point }
import ./rules/scribble { Tool }
import ./studio

pub type Errand =
  | scribble(List<Point>, Tool, Color)
  | pack
  | wipe_all
  | put_up(Fence)
  | take_down(tap: Point, magnification: F64)
  | take_all_down
  | turn_switch(ignores_pencil: Bool)
  | undo
  | redo
  | save(Content)

// Which way each turn of the switch for blue pencil goes, of those that are still waiting.
var turns = List<Bool>()

// The switch moves at once, or a second press would only ask for the same turn again.
pub live is_switch_on = @turns.last() else studio.coloring.ignores_pencil

pub fn turn_switch(ignores_pencil: Bool) {
  @turns.push(ignores_pencil)
  run(:turn_switch(ignores_pencil))
}

pub action run(errand: Errand) {
  queue if running

  claim before studio.release_dog(stroke, tool, color) {
    identical(errand, Errand.scribble(stroke, tool, color))
  }

  match errand {
    :scribble(stroke, tool, color) => await studio.release_dog(stroke, tool, color)
    :pack => await studio.release_pack()
    :wipe_all => studio.wipe_all()
    :put_up(fence) => studio.put_up(fence)
    :take_down(tap, magnification) => studio.take_down(tap, magnification)
    :take_all_down => studio.take_all_down()
    :turn_switch(ignores_pencil) => {
      await studio.turn_switch(ignores_pencil)
      @turns.remove(0)
    }
    :undo => studio.step_back()
    :redo => studio.step_forward()
    :save(content) => await downloads.save(content)
  }
}
