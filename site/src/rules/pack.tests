import ./layer { blank, paint }
import ./samples { Line, ruled, two_rooms }

test "the pack leaves a colored room alone, and takes the suggestion for the other" {
  plan = Plan(Frozen.of(two_rooms(8)), 12)
  suggestions = List.filled_by(80 * 50 * 4, at => u8(at % 4 + 1))
  [dab] =
    dabs_for_the_rest(plan, [Dab { spot: 0, color: 7 }], suggestions) else panic("one room is left")
  expect dab.color == 0x010203 and dab.spot % 80 > 41
}

test "the pack leaves no pixel blank" (lines: List<Line>) {
  plan = Plan(Frozen.of(ruled(lines)), 6)
  expect plan.rooms.is_empty() or not paint(plan, dabs_for_the_rest(plan, [], none)).has(blank)
}

expect Set.of(List.filled_by(100, index => distinct_color(index))).size == 100
