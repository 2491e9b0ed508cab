import ./cards { Card }
import ./helpers { imitate, on_time, sing, three_people }
import ./parts { Cast, Pose, Step }
import ./timing { timing }

const sigh = Card.sigh.example(:natural)

fn all_points(verdict: Verdict) -> List<Int> { Part.all.map(part => Int(verdict.points(part))) }

test "a faithful copy earns full marks at any pace" {
  example = Card.all[each(0..9)].example(:natural)
  verdict = Verdict(sing(example, imitate(example, stretch: each(50, 77, 100, 133, 200))))
  expect verdict.total() == 300 and verdict.is_alive()
  expect Part.all.all(part => timing(verdict.ribbons.of(part).answers) == :on_time)
}

test "a faithful copy earns full marks at half speed, even if it starts late" {
  example = Card.all[each(0..9)].example(:natural)
  late = each(25, 100)
  expect Verdict(sing(example, imitate(example, trio(_ => late), stretch: 200))).total() == 300
}

test "the leader and the laggard are named, and only they lose points" {
  verdict = Verdict(sing(sigh, imitate(sigh, Trio { breath: -8, pitch: 0, mouth: 12 })))
  expect Part.all.map(part => timing(verdict.ribbons.of(part).answers))
    == [:led(160), :on_time, :lagged(240)]

  // Breath misses 5 ticks at each of 4 cues, and hits 132 - 3 * 5. So that's 117 of 137.
  // Mouth misses 9 ticks at each of 3 cues, and hits 132 - 2 * 9. So that's 114 of 141.
  expect all_points(verdict) == [85, 100, 80]
  expect verdict.total() == 265 and not verdict.is_alive()
}

test "the page sings perfectly, and earns nothing" (cast: Cast) {
  verdict = Verdict(sing(sigh, imitate(sigh), cast))
  expect all_points(verdict) == Part.all.map(part => if cast.of(part) == :page { 0 } else { 100 })
  expect verdict.is_alive() == (cast == three_people)
}

test "someone who plays alone is measured against the page's time" (card: Card, part: Part) {
  example = card.example(:natural)
  cast = trio(seat => if seat == part { Player.person } else { Player.page })
  verdict = Verdict(sing(example, imitate(example, trio(_ => 10)), cast))
  expect timing(verdict.ribbons.of(part).answers) == :lagged(200)
}

test "a short gap between two keys costs nothing" {
  var gappy = copy sigh
  for tick in 34..38 { gappy[tick].pitch = 0 }
  expect Verdict(sing(sigh, imitate(gappy))).total() == 300
}

test "singing on after the end costs points" {
  encore = sigh
    + List.filled(20, Trio { breath: 0, pitch: 0, mouth: 0 })
    + List.filled(44, Trio { breath: 0, pitch: 0, mouth: 3 })
  expect all_points(Verdict(sing(sigh, imitate(encore)))) == [100, 100, 75]
}

test "drumming on all three keys earns no star" (card: Card) {
  example = card.example(:natural)
  drumming: List<Pose> = List.filled_by(example.size, tick => trio(_ => tick / 4 % 3 + 1))
  expect all_points(Verdict(sing(example, imitate(drumming)))).all(points => points < 50)
}

test "leaning on one key earns no star" {
  example = Card.all[each(0..9)].example(:natural)
  step: Step = each(1, 2, 3)
  leaning: List<Pose> = example.map(pose => trio(_ => step))
  expect all_points(Verdict(sing(example, imitate(leaning)))).all(points => points < star_points)
}

test "any keys at all can be judged" (held: List<(Pose, u8)>, cast: Cast) {
  phrase = held.flat_map(((pose, ticks)) => List.filled(ticks % 40, pose))
  verdict = Verdict(sing(sigh, phrase, cast))
  expect verdict.total() <= 100 * verdict.people().size
}
