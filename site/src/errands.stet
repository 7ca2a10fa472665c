// What someone has asked to have done with the colors and fences. An errand may have to wait for
// the rooms to be found, and then those that were asked for later wait behind it.
import ./downloads { Content }
import ./rules/color { Color }
import ./rules/fence { Fence }
import ./rules/point { Point }
import ./rules/scribble { Tool }
import ./studio

pub type Errand =
  | scribble(List<Point>, Tool, Color)
  | pack
  | wipe_all
  | put_up(Fence)
  | take_down(tap: Point, magnification: F64)
  | take_all_down
  | undo
  | redo
  | save(Content)

pub action run(errand: Errand) {
  queue if running

  claim before studio.release_dog(stroke, tool, color) {
    identical(errand, Errand.scribble(stroke, tool, color))
  }

  match errand {
    :scribble(stroke, tool, color) => await studio.release_dog(stroke, tool, color)
    :pack => await studio.release_pack()
    :wipe_all => studio.wipe_all()
    :put_up(fence) => studio.put_up(fence)
    :take_down(tap, magnification) => studio.take_down(tap, magnification)
    :take_all_down => studio.take_all_down()
    :undo => studio.step_back()
    :redo => studio.step_forward()
    :save(content) => await downloads.save(content)
  }
}
