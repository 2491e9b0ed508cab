// A key in place of an unplayed note is missed, and isn't early or late.
import ./allowances { run_up }
import ./cards { Card }
import ./helpers { Held, Sketch, drawn_cards, imitate, phrase_of, sigh, sing, three_people }
import ./parts { Cast, Part, Player, Step, Trio, steps, trio }
import ./phrase { Note, Phrase, notes }
import ./verdict { Verdict }

// The take is exact, but for another key in place of this note. It goes down `late` ticks late.
fn expect_only_missed(example: Phrase, part: Part, note: Note, step: Step, late: Int, cast: Cast) {
  var phrase = imitate(example)
  for tick in note.from..note.to { phrase[run_up + tick].of(part) = 0 }
  for tick in note.from + late..note.to { phrase[run_up + tick].of(part) = step }
  verdict = Verdict(sing(example, phrase, cast))
  expect verdict.points(part) < 100 and verdict.ribbons.of(part).missed.has(note.from)
  expect Part.all.all(seat => verdict.timing(seat) is :on_time | :unanswered)
}

test "any one wrong key on the nine costs points and is missed, and nobody led or lagged" {
  example = Card.all[each(0..9)].example(:natural)
  for part in Part.all {
    for note in notes(example, part) {
      for step in steps.filter(other => other != note.step) {
        expect_only_missed(example, part, note, step, 0, three_people)
      }
    }
  }
}

test "a wrong key within 60 ms is only missed on any card, beside the page or not" (
  sketch: Sketch,
  part: Part,
  others: Cast,
  index: u8,
  late: u8,
) {
  set_time_limit(120s)
  for example in drawn_cards(sketch) {
    cast = trio(seat => if seat == part { Player.person } else { others.of(seat) })
    asked = notes(example, part)
    note = asked[Int(index) % asked.size]
    for step in steps.filter(other => other != note.step) {
      expect_only_missed(example, part, note, step, (Int(late) + 3) % 7 - 3, cast)
    }
  }
}

// Two are exact on the sigh, and Breath plays these keys.
fn sigh_with_breath(keys: [Held]) -> Verdict {
  var sung = sigh.map(pose => Trio { ..pose, breath: 0 })
  for tick, pose in phrase_of(keys) { sung[tick].breath = pose.breath }
  Verdict(sing(sigh, imitate(sung)))
}

test "a key is in place of an unplayed note if it's within 120 ms, and else it's early for its own" {
  expect sigh_with_breath([(:breath, 2, 120, 1440), (:breath, 1, 1440, 2640)]).timing(:breath)
    == :on_time
  expect sigh_with_breath([(:breath, 2, 140, 1440), (:breath, 1, 1440, 2640)]).timing(:breath)
    == :led(193)
}

test "someone who's a key too low for two notes didn't lead with either" {
  verdict = sigh_with_breath([(:breath, 2, 0, 720), (:breath, 1, 720, 2640)])
  expect verdict.timing(:breath) == :on_time and verdict.ribbons.breath.missed == [0, 36, 72]
}

test "nor did someone lag who plays their first key in place of their second" {
  verdict = sigh_with_breath([(:breath, 3, 720, 1440), (:breath, 1, 1440, 2640)])
  expect verdict.timing(:breath) == :on_time and verdict.ribbons.breath.missed == [0, 36]
}
