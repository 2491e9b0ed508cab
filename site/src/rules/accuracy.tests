// How many points a part gets.
import ./allowances { Stretch }
import ./cards { Card }
import ./helpers { Mistake, imitate, points_by_part, sigh, sing, with_mistakes }
import ./parts { Step, Trio, trio }
import ./verdict { Verdict, star_points }

test "a short gap between two keys costs nothing" {
  var gappy = copy sigh
  for tick in 34..38 { gappy[tick].pitch = 0 }
  expect Verdict(sing(sigh, imitate(gappy))).total() == 300
}

test "singing on after the end costs points" {
  encore = sigh
    + List.filled(20, Trio { breath: 0, pitch: 0, mouth: 0 })
    + List.filled(44, Trio { breath: 0, pitch: 0, mouth: 3 })
  expect points_by_part(Verdict(sing(sigh, imitate(encore)))) == [100, 100, 75]
}

test "drumming on all three keys earns no star" (card: Card) {
  example = card.example(:natural)
  drumming: List<Pose> = List.filled_by(example.size, tick => trio(_ => tick / 4 % 3 + 1))
  expect points_by_part(Verdict(sing(example, imitate(drumming)))).all(points => points < 50)
}

test "leaning on one key earns no star" {
  example = Card.all[each(0..9)].example(:natural)
  step: Step = each(1, 2, 3)
  leaning: List<Pose> = example.map(pose => trio(_ => step))
  expect points_by_part(Verdict(sing(example, imitate(leaning))))
    .all(points => points < star_points)
}

test "a key that's still down when the take is ended counts to the last tick" {
  laugh = Card.laugh.example(:natural)
  stuck = Mistake { part: :pitch, level: 1, from: 247, ticks: 31 }
  verdict =
    Verdict(sing(laugh, with_mistakes(imitate(laugh, trio(_ => -3), stretch: 178), [stuck])))
  expect verdict.points(:pitch) == 85
}

// The README's rule for points, which looks at every tick within 60 ms.
fn plain_points(verdict: Verdict, part: Part) -> Int {
  var right = 0, counted = 0
  for tick in -1500..1500 {
    held = level_at(verdict.attempt.sung, part, verdict.alignment.take_tick(tick))
    allowed = List.filled_by(7, i => level_at(verdict.attempt.example, part, tick - 3 + i))
    if held != 0 and allowed.has(held) { right += 1 }
    if held != 0 or allowed.all(level => level != 0 and level == allowed[0]) { counted += 1 }
  }

  100 * right / counted
}

test "a take with mistakes in it gets the plain rule's points" (
  card: Card,
  mistakes: List<Mistake>,
  stretch: Stretch,
  late: u8,
) {
  set_time_limit(120s)
  example = card.example(:natural)
  phrase = with_mistakes(imitate(example, trio(_ => Int(late % 80) - 30), stretch), mistakes)
  verdict = Verdict(sing(example, phrase))
  for part in Part.all { expect verdict.points(part) == plain_points(verdict, part) }
}
