// Anyone who copies their part is heard to its last note, whatever came before it.
import ./allowances { run_up }
import ./cards { Card, Tempo }
import ./helpers {
  Sketch, alone, drawn_cards, everything, imitate, improvise, in_rhythm, last_key_up, phrase_of,
  same_note_twice, sigh, sing, sneeze,
}
import ./parts { Part, Pose, Trio, rest, still, trio }
import ./phrase { Phrase, notes }

fn is_heard_out(example: Phrase, phrase: Phrase) -> Bool {
  sing(example, phrase).sung.size > last_key_up(phrase)
}

test "a late start is never cut short, at any pace" {
  example = Card.all[each(0..9)].example(each(Tempo.natural, Tempo.slow))
  for stretch in [50, 100, 170, 200] {
    for late in [-run_up, 1, 25, 60, example.size + 19] {
      phrase = imitate(example, trio(_ => late), stretch)
      expect sing(example, phrase).sung.size >= last_key_up(phrase) + 40
    }
  }
}

test "someone who tries a part slowly, with nobody in the other seats, is heard out" {
  expect is_heard_out(sneeze, imitate(sneeze, Trio { breath: 9999, pitch: 0, mouth: 9999 }, 200))
}

test "a tap on the count, or a key that's held before it, isn't taken for the start" {
  var phrase = imitate(sneeze, trio(_ => 50), stretch: 200)
  (from, to) = each((30, 39), (0, 30))
  for tick in from..to { phrase[tick] = everything }
  expect sing(sneeze, phrase).sung.size == 30 + 50 + 272 + 40
}

test "three people who start again after a false start are heard out" {
  (example, late, stretch) = each((sigh, 100, 170), (sneeze, 25, 200))
  var phrase = imitate(example, trio(_ => late), stretch)
  for tick in 30..42 { phrase[tick].breath = example[0].breath }
  expect is_heard_out(example, phrase)
}

test "people who start afresh are heard out, though they clip their first note" {
  var phrase = imitate(same_note_twice, trio(_ => 150))
  for tick in 30..36 { phrase[tick] = same_note_twice[0] }
  for tick in 30 + 170..30 + 180 { phrase[tick] = still }
  expect sing(same_note_twice, phrase).sung.size == 30 + 150 + 230 + 40
}

// Mouth comes in just by the limit. Pitch's part opens with a rest, so their first note is after
// it.
test "three who start afresh by the limit are heard out, though one's first note is later" {
  example = phrase_of([
    (:mouth, 1, 0, 360), (:breath, 1, 360, 720), (:pitch, 1, 360, 720), (:pitch, 1, 1120, 1500),
  ])
  hurried = imitate(example, stretch: 50)[..run_up + example.size + 19]
  expect is_heard_out(example, hurried + imitate(example, stretch: 200)[run_up..])
}

test "whoever copies a part is heard out, after any fumbling" (
  card: Card,
  tempo: Tempo,
  fumbles: List<(Pose, u8)>,
  is_copied: Trio<Bool>,
  slowness: u8,
) {
  example = card.example(tempo)
  stretch = 200 - Int(slowness) % 151
  copied = imitate(example, trio(part => if is_copied.of(part) { 0 } else { 9999 }), stretch)
  came_in = (copied.find_where(pose => pose != still) else return) - run_up

  // The fumbling stops in time for them to come in by 0.4 seconds after the example's end.
  var phrase: Phrase = fumbles.flat_map(((pose, ticks)) => List.filled(ticks % 60, pose))
  phrase.truncate(run_up + example.size + 19 - came_in)
  expect is_heard_out(example, phrase + copied[run_up..])
}

test "whoever copies a kept card is heard out, even after singing it once already" (
  sketch: Sketch,
  tempo: Tempo,
  slowness: u8,
  late: u8,
) {
  set_time_limit(120s)
  for card in drawn_cards(sketch) {
    example = tempo.apply(card)
    start = run_up + example.size + 19 - Int(late) % (example.size + 20)
    copied = imitate(example, stretch: 200 - Int(slowness) % 151)[run_up..]
    expect is_heard_out(example, imitate(example, stretch: 50)[..start] + copied)
  }
}

// The page has the other seats, so this person alone decides when the take ends.
fn is_part_heard_out(example: Phrase, phrase: Phrase, part: Part) -> Bool {
  notes(sing(example, phrase, alone(part)).sung, part) == notes(phrase, part)
}

test "whoever copies a part is heard out, whatever they pressed right up to its first note" (
  sketch: Sketch,
  fumbles: List<(Pose, u8)>,
  slowness: u8,
  early: u8,
) {
  set_time_limit(120s)
  for example in drawn_cards(sketch) {
    copied = imitate(example, stretch: 200 - Int(slowness) % 151)
    came_in = run_up + example.size + 19 - Int(early) % (run_up + example.size + 20)
    before = (List.filled(came_in, still) + improvise(fumbles)).last_items(came_in)
    for part in Part.all {
      first = copied.find_where(pose => pose.of(part) != rest) else panic("every part has a note")
      expect is_part_heard_out(example, before + copied[first..], part)
    }
  }
}

test "the right keys are heard out in any rhythm, after a false start that keeps off the last one" (
  sketch: Sketch,
  fumbles: List<(Pose, u8)>,
  lengths: [u8; 25],
) {
  set_time_limit(120s)
  for example in drawn_cards(sketch) {
    // Each pose lasts from half as long as it should to twice as long.
    copied = in_rhythm(example, lengths.map(length => 200 - Int(length) % 151))
    for part in Part.all {
      last_key = notes(example, part).last()?.step
      first = copied.find_where(pose => pose.of(part) != rest) else panic("every part has a note")
      before = improvise(fumbles)
        .first_items(run_up + example.size + 19)
        .map(pose => if pose.of(part) == last_key { still } else { pose })
      expect is_part_heard_out(example, before + copied[first..], part)
    }
  }
}
