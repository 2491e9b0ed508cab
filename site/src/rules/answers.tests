// Which move answers each cue, and which cues are missed.
import ./alignment { as_counted }
import ./allowances { Stretch }
import ./cards { Card }
import ./helpers { Mistake, changes, imitate, on_time, sigh, sing, with_mistakes }
import ./moves { cues }
import ./parts { Part, Pose, Trio, still, trio }
import ./phrase { level_at }
import ./verdict { Ribbon, Verdict }

// How late each answer is, if one key is asked for and pressed at these ticks.
fn lateness(written: List<Int>, made: List<Int>) -> List<Int> {
  presses = written.map(tick => Cue { asked: Move { gesture: :press(1), tick }, written, made })
  answers(presses, as_counted).map(answer => answer.late_ms)
}

test "a player who's very late for a repeated key isn't taken to be early for the next" {
  expect lateness([0, 36], [55, 91]) == [500, 500]
}

test "one press can't answer two cues" { expect lateness([0, 36], [50]) == [-320] }

test "of several presses, the nearest answers, unless they're all far off" {
  expect lateness([0], [5, 34, 80]) == [80]
  expect lateness([0], [0, 80]).is_empty()
}

test "a player who's far ahead on a key that comes twice is early by as much at every cue" {
  oops = Card.oops.example(:natural)
  verdict = Verdict(sing(oops, imitate(oops, Trio { ..on_time, mouth: -23 })))
  expect verdict.ribbons.mouth.answers.map(answer => answer.late_ms) == List.filled(5, -460)
}

test "the right keys in the right order each answer their own cue, however they're timed" (
  delays: [u8; 8],
) {
  for card in Card.all {
    example = card.example(:natural)
    for part in Part.all {
      var sung = List<Pose>(), moved_at = List<Int>()
      for tick, pose in example + [still] {
        if pose.of(part) != level_at(example, part, tick - 1) {
          sung += List.filled(delays[moved_at.size], sung.last() else still)
          moved_at.push(sung.size)
        }

        sung.push(pose)
      }

      given = answers(cues(example, sung, part), as_counted)
      expect given.map(answer => answer.tick) == moved_at
    }
  }
}

test "a player who swaps two keys, but moves with the others, didn't lead" {
  swapped: List<Pose> = sigh.map(pose => Trio { ..pose, mouth: 3 - pose.mouth })
  verdict = Verdict(sing(sigh, imitate(swapped)))
  expect verdict.timing(:mouth) == :unanswered
  expect verdict.ribbons.mouth.missed == [0, 72, 132]
}

test "a player who sings their notes backward is on time for the middle one, and misses the rest" {
  backward: List<Pose> = sigh.map(pose => Trio { ..pose, breath: 4 - pose.breath })
  verdict = Verdict(sing(sigh, imitate(backward)))
  expect verdict.ribbons.breath.answers.map(answer => answer.late_ms) == [0]
  expect verdict.ribbons.breath.missed == [0, 72, 132]
}

test "a key that's never let go has missed its last cue, and isn't late for it" {
  verdict = Verdict(sing(sigh, imitate(sigh + List.filled(1000, sigh[131]))))
  expect verdict.ribbons.breath.answers.map(answer => answer.late_ms) == [0, 0, 0]
  expect verdict.ribbons.breath.missed == [132]
}

test "a cue is missed or not by the alignment, and not by the count" {
  // Breath leaves out its second key, and taps its first again after the end.
  var sung = copy sigh
  for tick in 36..72 { sung[tick].breath = 0 }
  sung += List.filled(10, still) + List.filled(5, Trio { ..still, breath: 3 })

  // Starting 40 ticks late puts both presses of that key out of reach of the count.
  verdict = Verdict(sing(sigh, imitate(sung, trio(_ => 40))))
  expect verdict.alignment == Alignment { start: 70, stretch: 100 }
  expect Part.all.map(part => verdict.ribbons.of(part).missed) == [[36], [], []]
  expect verdict.ribbons.breath.answers.map(answer => answer.tick) == [70, 142, 202]
}

test "a take with mistakes in it gets one mark for each cue" (
  card: Card,
  mistakes: List<Mistake>,
  stretch: Stretch,
  late: u8,
) {
  set_time_limit(120s)
  example = card.example(:natural)
  phrase = with_mistakes(imitate(example, trio(_ => Int(late % 80) - 30), stretch), mistakes)
  verdict = Verdict(sing(example, phrase))
  for part in Part.all {
    // The example has a cue wherever its level changes.
    Ribbon { answers: given, missed, .. } = verdict.ribbons.of(part)
    expect (given.map(answer => answer.asked.tick) + missed).sorted() == changes(example, part)

    // No move answers two cues.
    expect Set.of(given.map(answer => (answer.asked.gesture, answer.tick))).size == given.size
  }
}
