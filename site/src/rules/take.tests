import ./cards { Card, Tempo }
import ./helpers {
  Sketch, alone, drawn_cards, imitate, improvise, in_rhythm, last_key_up, phrase_of, sigh, sing,
  three_people,
}
import ./parts { Player, Step, Trio, trio }
import ./phrase { Note, notes }

const sneeze = Card.sneeze.example(:natural)
const everything: Pose = Trio { breath: 3, pitch: 3, mouth: 3 }

test "the page sings its own seat after the run-up, whatever keys are held" {
  var attempt = Take(sigh, Trio { ..three_people, mouth: :page })
  attempt.record_until(200, everything)
  expect notes(attempt.sung, :breath) == [Note { step: 3, from: 0, to: 200 }]
  expect notes(attempt.sung, :mouth)
    == [Note { step: 2, from: 30, to: 102 }, Note { step: 1, from: 102, to: 162 }]
}

test "a take ends 0.8 seconds after the last key is let go" {
  expect sing(sigh, imitate(sigh)).sung.size == 30 + 132 + 40
  expect sing(sigh, imitate(sigh, stretch: 200)).sung.size == 30 + 264 + 40
}

test "a take waits out the example even if nobody sings" {
  expect sing(sigh, []).sung.size == 30 + 132 + 20
}

test "a stuck key doesn't keep a take going" {
  var attempt = Take(sigh, three_people)
  attempt.record_until(100_000, everything)
  expect attempt.is_over() and attempt.sung.size == 30 + 132 + 20 + 264 + 40
}

// The ticks of silence that end an unfinished take: 40, or 20 more than a part's longest rest at
// half speed.
table silence_after(card: Card, tempo: Tempo) -> Int {
  :gasp or :oops | :natural => 60
  :gasp or :oops | :slow    => 80
  :laugh         | :natural => 52
  :laugh         | :slow    => 68
  :sneeze        | :natural => 100
  :sneeze        | :slow    => 140
  _              | _        => 40
}

fn without_pitch(phrase: Phrase) -> Phrase { phrase.map(pose => Trio { ..pose, pitch: rest }) }

test "no card's pause ends a take that's sung at half speed" (card: Card, tempo: Tempo) {
  example = card.example(tempo)
  phrase = imitate(example, stretch: 200)
  expect sing(example, phrase).sung.size == 30 + example.size * 2 + 40
  expect sing(example, without_pitch(phrase)).sung.size
    == 30 + example.size * 2 + silence_after(card, tempo)
}

test "a late start is never cut short, at any pace" {
  example = Card.all[each(0..9)].example(each(Tempo.natural, Tempo.slow))
  for stretch in [50, 100, 170, 200] {
    for late in [-run_up, 1, 25, 60, example.size + 19] {
      phrase = imitate(example, trio(_ => late), stretch)
      expect sing(example, phrase).sung.size >= last_key_up(phrase) + 40
    }
  }
}

test "two people who start late at half speed are heard out, whoever has the third seat" {
  card = Card.all[each(0..9)]
  example = card.example(:natural)
  third = each(Part.breath, Part.pitch, Part.mouth)
  for player in Player.all {
    cast = trio(part => if part == third { player } else { Player.person })
    phrase = imitate(example, trio(part => if part == third { 10_000 } else { 90 }), stretch: 200)
    silence = if player == :page { 40 } else { silence_after(card, :natural) }
    expect sing(example, phrase, cast).sung.size == last_key_up(phrase) + silence
  }
}

test "a tap on the count, or a key that's held before it, isn't taken for the start" {
  var phrase = imitate(sneeze, trio(_ => 50), stretch: 200)
  (from, to) = each((30, 39), (0, 30))
  for tick in from..to { phrase[tick] = everything }
  expect sing(sneeze, phrase).sung.size == 30 + 50 + 272 + 40
}

test "someone whose part comes in later isn't taken to have started late" {
  gasp = Card.gasp.example(:natural)
  expect sing(gasp, imitate(gasp), alone(:pitch)).sung.size == 30 + 108 + 40
}

// The sneeze lasts 136 ticks, and Pitch rests for 40 of them.
test "an unfinished take waits for longer than its card's longest rest would last at half speed" {
  expect sing(sneeze, without_pitch(imitate(sneeze))).sung.size == 30 + 136 + 100
  expect sing(sneeze, without_pitch(imitate(sneeze, trio(_ => 25)))).sung.size
    == 30 + 25 + 136 + 100
}

test "the upper limit leaves room for a late start, and can't be put off by tapping" {
  stuck = List.filled(1000, everything)
  expect sing(sigh, List.filled(30 + 100, still) + stuck).sung.size == 30 + 152 + 264 + 40

  tapping = List.filled_by(30 + 250, tick => if tick % 20 == 0 { everything } else { still })
  expect sing(sigh, tapping + stuck).sung.size == 30 + 152 + 264 + 40
}

test "an event from the past records nothing" {
  var attempt = Take(sigh, three_people)
  attempt.record_until(10, still)
  attempt.record_until(-5, everything)
  expect attempt.sung == List.filled(10, still)
}

fn is_heard_out(example: Phrase, phrase: Phrase) -> Bool {
  sing(example, phrase).sung.size > last_key_up(phrase)
}

test "three people who start again after a false start are heard out" {
  (example, late, stretch) = each((sigh, 100, 170), (sneeze, 25, 200))
  var phrase = imitate(example, trio(_ => late), stretch)
  for tick in 30..42 { phrase[tick].breath = example[0].breath }
  expect is_heard_out(example, phrase)
}

test "someone who tries a part slowly, with nobody in the other seats, is heard out" {
  expect is_heard_out(sneeze, imitate(sneeze, Trio { breath: 9999, pitch: 0, mouth: 9999 }, 200))
}

test "whoever copies a part is heard out, after any fumbling" (
  card: Card,
  tempo: Tempo,
  fumbles: List<(Pose, u8)>,
  is_copied: Trio<Bool>,
  slowness: u8,
) {
  example = card.example(tempo)
  stretch = 200 - Int(slowness) % 151
  copied = imitate(example, trio(part => if is_copied.of(part) { 0 } else { 9999 }), stretch)
  came_in = (copied.find_where(pose => pose != still) else return) - run_up

  // The fumbling stops in time for them to come in by 0.4 seconds after the example's end.
  var phrase: Phrase = fumbles.flat_map(((pose, ticks)) => List.filled(ticks % 60, pose))
  phrase.truncate(run_up + example.size + 19 - came_in)
  expect is_heard_out(example, phrase + copied[run_up..])
}

test "an exact copy of any of the nine ends 0.8 seconds after it, whichever seats the page has" {
  example = Card.all[each(0..9)].example(each(Tempo.natural, Tempo.slow))
  for seats in 0..8 {
    cast = trio(part => if (seats >> Int(part)) & 1 == 1 { Player.page } else { Player.person })
    expect sing(example, imitate(example), cast).sung.size == 30 + example.size + 40
  }
}

test "a take ends on the same tick when it's recorded all at once" {
  var attempt = Take(sneeze, Trio { breath: :page, pitch: :page, mouth: :page })
  attempt.record_until(100_000, still)
  expect attempt.sung.size == 30 + 136 + 40
}

// All three hold a key for 0.6 seconds, and the same one again after a rest of 3.4.
const twice = phrase_of(Part.all.flat_map(part => [(part, 2, 0, 600), (part, 2, 4000, 4600)]))

test "a copy that can't be told from a false start and a fresh one gets the whole wait" {
  expect sing(twice, imitate(twice)).sung.size == 30 + 230 + 360

  first_note = imitate(twice)[..30 + 200]
  expect sing(twice, first_note + twice).sung.size == 30 + 200 + 230 + 40
}

test "people who start afresh are heard out, though they clip their first note" {
  var phrase = imitate(twice, trio(_ => 150))
  for tick in 30..36 { phrase[tick] = twice[0] }
  for tick in 30 + 170..30 + 180 { phrase[tick] = still }
  expect sing(twice, phrase).sung.size == 30 + 150 + 230 + 40
}

// A plain version of when a take ends if nobody finishes: after the longer wait, or at the upper
// limit.
fn unfinished_end(example: Phrase, phrase: Phrase, cast: Cast) -> Int {
  var needed = 40
  for part in Part.all {
    asked = notes(example, part)
    for i in 1..asked.size {
      needed = max(needed, (asked[i].from - asked[i - 1].to) * 2 + 20)
    }
  }

  earliest = 30 + example.size + 20
  latest = earliest + example.size * 2 + 40
  var silent = 1000
  for tick in 0..latest {
    if tick >= earliest and silent >= needed { return tick }
    is_silent = combine(cast, pose_at(phrase, tick), pose_at(example, tick - 30)) == still
    silent = if is_silent { silent + 1 } else { 0 }
  }

  latest
}

test "a take ends after the longer wait, or sooner and just 0.8 seconds after a key" (
  sketch: Sketch,
  cast: Cast,
  before: List<(Pose, u8)>,
  after: List<(Pose, u8)>,
  slowness: u8,
) {
  set_time_limit(120s)
  for example in drawn_cards(sketch) {
    copied = imitate(example, stretch: 50 + Int(slowness) % 151)
    phrase = improvise(before) + copied[..last_key_up(copied)] + improvise(after)
    sung = sing(example, phrase, cast).sung
    expect sung.size <= unfinished_end(example, phrase, cast)
    if sung.size < unfinished_end(example, phrase, cast) {
      expect sung.size == max(30 + example.size + 20, last_key_up(sung) + 40)
      for part in Part.all.filter(seat => cast.of(seat) == :person) {
        expect notes(sung, part).any(note => note.step == notes(example, part).last()?.step)
      }
    }
  }
}

test "whoever copies a kept card is heard out, even after singing it once already" (
  sketch: Sketch,
  tempo: Tempo,
  slowness: u8,
  late: u8,
) {
  set_time_limit(120s)
  for card in drawn_cards(sketch) {
    example = tempo.apply(card)
    start = run_up + example.size + 19 - Int(late) % (example.size + 20)
    copied = imitate(example, stretch: 200 - Int(slowness) % 151)[run_up..]
    expect is_heard_out(example, imitate(example, stretch: 50)[..start] + copied)
  }
}

// The page has the other seats, so this person alone decides when the take ends.
fn is_part_heard_out(example: Phrase, phrase: Phrase, part: Part) -> Bool {
  notes(sing(example, phrase, alone(part)).sung, part) == notes(phrase, part)
}

test "whoever copies a part is heard out, whatever they pressed right up to its first note" (
  sketch: Sketch,
  fumbles: List<(Pose, u8)>,
  slowness: u8,
  early: u8,
) {
  set_time_limit(120s)
  for example in drawn_cards(sketch) {
    copied = imitate(example, stretch: 200 - Int(slowness) % 151)
    came_in = run_up + example.size + 19 - Int(early) % (run_up + example.size + 20)
    before = (List.filled(came_in, still) + improvise(fumbles)).last_items(came_in)
    for part in Part.all {
      first = copied.find_where(pose => pose.of(part) != rest) else panic("every part has a note")
      expect is_part_heard_out(example, before + copied[first..], part)
    }
  }
}

test "the right keys are heard out in any rhythm, after a false start that keeps off the last one" (
  sketch: Sketch,
  fumbles: List<(Pose, u8)>,
  lengths: [u8; 25],
) {
  set_time_limit(120s)
  for example in drawn_cards(sketch) {
    // Each pose lasts from half as long as it should to twice as long.
    copied = in_rhythm(example, lengths.map(length => 200 - Int(length) % 151))
    for part in Part.all {
      last_key = notes(example, part).last()?.step
      first = copied.find_where(pose => pose.of(part) != rest) else panic("every part has a note")
      before = improvise(fumbles)
        .first_items(run_up + example.size + 19)
        .map(pose => if pose.of(part) == last_key { still } else { pose })
      expect is_part_heard_out(example, before + copied[first..], part)
    }
  }
}

test "a kept card that ends on new keys ends 0.8 seconds after any copy, with a wrong key or not" (
  sketch: Sketch,
  slowness: u8,
  late: u8,
  slip: (Part, u8, Step),
) {
  set_time_limit(120s)
  for card in drawn_cards(sketch) {
    middle: Phrase = card.map(pose => trio(part => min(2, pose.of(part))))
    example = middle.first_items(280) + List.filled(20, everything)
    var slipped = copy example
    (part, index, step) = slip
    asked = notes(example, part)
    if asked.size > 1 and step != 3 {
      note = asked[Int(index) % (asked.size - 1)]
      for tick in note.from..note.to { slipped[tick].of(part) = step }
    }

    start = Int(late) % (example.size + 20)
    phrase = imitate(slipped, trio(_ => start), 50 + Int(slowness) % 151)
    expect sing(example, phrase).sung.size == max(30 + example.size + 20, last_key_up(phrase) + 40)
  }
}

test "a copy of any of the nine but Gasp ends 0.8 seconds after it, however late or slow" {
  card = Card.all.filter(other => other != :gasp)[each(0..8)]
  example = card.example(each(Tempo.natural, Tempo.slow))
  for stretch in [80, 110, 160] {
    for late in [20, 60, example.size + 19] {
      phrase = imitate(example, trio(_ => late), stretch)
      expect sing(example, phrase).sung.size
        == max(30 + example.size + 20, last_key_up(phrase) + 40)
    }
  }
}

// Breath's last note is on its first key, and at these paces the rest after that would last 0.8 s.
test "a slow copy of Gasp can be a fresh start, and gets the whole wait" {
  (tempo, late, stretch, silence) = each(
    (Tempo.natural, 0, 150, 40),
    (Tempo.natural, 0, 160, 60),
    (Tempo.natural, -30, 197, 60),
    (Tempo.slow, 0, 110, 80),
    (Tempo.slow, 0, 170, 40),
    (Tempo.slow, -30, 185, 80),
  )
  example = Card.gasp.example(tempo)
  phrase = imitate(example, trio(_ => late), stretch)
  expect sing(example, phrase).sung.size == last_key_up(phrase) + silence
}

// Mouth comes in just by the limit. Pitch's part opens with a rest, so their first note is after
// it.
test "three who start afresh by the limit are heard out, though one's first note is later" {
  example = phrase_of([
    (:mouth, 1, 0, 360), (:breath, 1, 360, 720), (:pitch, 1, 360, 720), (:pitch, 1, 1120, 1500),
  ])
  hurried = imitate(example, stretch: 50)[..run_up + example.size + 19]
  expect is_heard_out(example, hurried + imitate(example, stretch: 200)[run_up..])
}
