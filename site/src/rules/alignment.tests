import ./cards { Card }
import ./helpers { imitate, on_time, sigh, sing }
import ./parts { Trio, still, trio }

fn align_with(card: Card, late: Trio<Int> = on_time, stretch: Int = 100) -> Alignment {
  example = card.example(:natural)
  align(example, sing(example, imitate(example, late, stretch)).sung)
}

test "a perfect copy lines up as it was counted in" (card: Card) {
  expect align_with(card) == as_counted
}

test "a late start and a different pace are both found" {
  card = Card.all[each(0..9)]
  stretch = each(50, 150, 200)
  expect align_with(card, late: trio(_ => 12), stretch: stretch) == Alignment { start: 42, stretch }
}

test "two players who agree outvote a third who's early or late" {
  card = Card.all[each(0..9)]
  odd_one = each(Part.breath, Part.pitch, Part.mouth)
  ticks = each(-10, 6, 15)
  expect align_with(card, late: trio(part => if part == odd_one { ticks } else { 0 })) == as_counted
}

test "if all three differ, the middle player sets the time" (card: Card) {
  expect align_with(card, late: Trio { breath: -8, pitch: 3, mouth: 12 })
    == Alignment { start: 33, stretch: 100 }
}

test "if one seat is silent, the other two share the blame" {
  copy_of_it = imitate(sigh, Trio { breath: 0, pitch: 10, mouth: 1000 })
  expect align(sigh, sing(sigh, copy_of_it).sung) == Alignment { start: 35, stretch: 100 }
}

test "silence lines up as it was counted in" {
  expect align(sigh, List.filled(200, still)) == as_counted
  expect align([], []) == as_counted
}
