// A take's verdict as a whole: for a faithful copy, beside the page, and for any keys at all.
import ./allowances { Stretch }
import ./cards { Card, Tempo }
import ./helpers {
  Mistake, alone, imitate, points_by_part, sigh, sing, three_people, with_mistakes,
}
import ./parts { Cast, Pose }

test "a faithful copy earns full marks at any pace" {
  example = Card.all[each(0..9)].example(:natural)
  verdict = Verdict(sing(example, imitate(example, stretch: each(50, 77, 100, 133, 200))))
  expect verdict.total() == 300 and verdict.is_alive()
  expect Part.all.all(part => verdict.timing(part) == :on_time)
}

test "a faithful copy earns full marks at half speed, even if it starts late" {
  example = Card.all[each(0..9)].example(:natural)
  late = each(25, 100)
  expect Verdict(sing(example, imitate(example, trio(_ => late), stretch: 200))).total() == 300
}

test "a faithful copy of any card earns full marks, at any pace and from any start" (
  card: Card,
  tempo: Tempo,
  stretch: Stretch,
  late: u8,
) {
  set_time_limit(120s)
  example = card.example(tempo)
  start = Int(late) % (30 + example.size + 20) - 30
  verdict = Verdict(sing(example, imitate(example, trio(_ => start), stretch)))
  expect verdict.total() == 300
  for part in Part.all {
    Ribbon { answers: given, missed, .. } = verdict.ribbons.of(part)
    expect missed.is_empty() and given.all(answer => answer.is_on_time())
  }
}

test "the page sings perfectly, and earns nothing" (cast: Cast) {
  verdict = Verdict(sing(sigh, imitate(sigh), cast))
  expect points_by_part(verdict)
    == Part.all.map(part => if cast.of(part) == :page { 0 } else { 100 })
  expect verdict.is_alive() == (cast == three_people)
}

test "the page meets every cue on the tick, whatever the people beside it do" (
  card: Card,
  tempo: Tempo,
  others: Cast,
  seat: Part,
  mistakes: List<Mistake>,
  stretch: Stretch,
  late: u8,
) {
  example = card.example(tempo)
  cast = trio(part => if part == seat { Player.page } else { others.of(part) })
  phrase = with_mistakes(imitate(example, trio(_ => Int(late) - 30), stretch), mistakes)
  Ribbon { answers: given, missed, .. } = Verdict(sing(example, phrase, cast)).ribbons.of(seat)
  expect missed.is_empty() and given.all(answer => answer.late_ms == 0)
}

test "someone who plays alone is measured against the page's time" (card: Card, part: Part) {
  example = card.example(:natural)
  verdict = Verdict(sing(example, imitate(example, trio(_ => 10)), alone(part)))
  expect verdict.timing(part) == :lagged(200)
}

test "any keys at all can be judged" (held: List<(Pose, u8)>, cast: Cast) {
  phrase = held.flat_map(((pose, ticks)) => List.filled(ticks % 40, pose))
  verdict = Verdict(sing(sigh, phrase, cast))
  expect verdict.total() <= 100 * verdict.people().size
}
