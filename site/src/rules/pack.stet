// Dabs for all the rooms that nobody has colored.
import colors
import ./color { Color, from_bytes }
import ./layer { Dab }
import ./plan { Plan }
import ./scribble { rooms_with }

// `suggestions` has four bytes for each spot. Without it, each room gets a color of its own.
pub fn dabs_for_the_rest(plan: Plan, dabs: [Dab], suggestions: List<u8>?) -> List<Dab> {
  colored = rooms_with(plan, dabs)
  var fresh = List<Dab>()
  for index, room in plan.rooms {
    if colored.has(i32(index)) { continue }
    at = room.heart * 4
    color = suggestions.map(bytes => from_bytes(bytes[at], bytes[at + 1], bytes[at + 2]))
    fresh.push(Dab { spot: room.heart, color: color else distinct_color(index) })
  }

  fresh
}

// Turning by the golden angle keeps each hue far from those just before it.
fn distinct_color(index: Int) -> Color {
  angle = F64(index) * 2.39996 + 4.0
  lightness = 0.86 - F64(index % 3) * 0.06
  color = colors.oklab(lightness, 0.11 * angle.cos(), 0.11 * angle.sin())
  from_bytes(color.red(), color.green(), color.blue())
}
