// A take ends 0.8 seconds after everyone has finished, or else after the longer wait.
import ./cards { Card, Tempo }
import ./helpers {
  Sketch, alone, drawn_cards, everything, imitate, improvise, last_key_up, same_note_twice, sigh,
  sing, sneeze,
}
import ./parts { Cast, Part, Player, Pose, Step, Trio, combine, rest, still, trio }
import ./phrase { Phrase, notes, pose_at }

test "a take ends 0.8 seconds after the last key is let go" {
  expect sing(sigh, imitate(sigh)).sung.size == 30 + 132 + 40
  expect sing(sigh, imitate(sigh, stretch: 200)).sung.size == 30 + 264 + 40
}

test "an exact copy of any of the nine ends 0.8 seconds after it, whichever seats the page has" {
  example = Card.all[each(0..9)].example(each(Tempo.natural, Tempo.slow))
  for seats in 0..8 {
    cast = trio(part => if (seats >> Int(part)) & 1 == 1 { Player.page } else { Player.person })
    expect sing(example, imitate(example), cast).sung.size == 30 + example.size + 40
  }
}

test "someone whose part comes in later isn't taken to have started late" {
  gasp = Card.gasp.example(:natural)
  expect sing(gasp, imitate(gasp), alone(:pitch)).sung.size == 30 + 108 + 40
}

test "a copy of any of the nine but Gasp ends 0.8 seconds after it, however late or slow" {
  card = Card.all.filter(other => other != :gasp)[each(0..8)]
  example = card.example(each(Tempo.natural, Tempo.slow))
  for stretch in [80, 110, 160] {
    for late in [20, 60, example.size + 19] {
      phrase = imitate(example, trio(_ => late), stretch)
      expect sing(example, phrase).sung.size
        == max(30 + example.size + 20, last_key_up(phrase) + 40)
    }
  }
}

test "a kept card that ends on new keys ends 0.8 seconds after any copy, with a wrong key or not" (
  sketch: Sketch,
  slowness: u8,
  late: u8,
  slip: (Part, u8, Step),
) {
  set_time_limit(120s)
  for card in drawn_cards(sketch) {
    middle: Phrase = card.map(pose => trio(part => min(2, pose.of(part))))
    example = middle.first_items(280) + List.filled(20, everything)
    var slipped = copy example
    (part, index, step) = slip
    asked = notes(example, part)
    if asked.size > 1 and step != 3 {
      note = asked[Int(index) % (asked.size - 1)]
      for tick in note.from..note.to { slipped[tick].of(part) = step }
    }

    start = Int(late) % (example.size + 20)
    phrase = imitate(slipped, trio(_ => start), 50 + Int(slowness) % 151)
    expect sing(example, phrase).sung.size == max(30 + example.size + 20, last_key_up(phrase) + 40)
  }
}

// The ticks of silence that end an unfinished take: 40, or 20 more than a part's longest rest at
// half speed.
table silence_after(card: Card, tempo: Tempo) -> Int {
  :gasp or :oops | :natural => 60
  :gasp or :oops | :slow    => 80
  :laugh         | :natural => 52
  :laugh         | :slow    => 68
  :sneeze        | :natural => 100
  :sneeze        | :slow    => 140
  _              | _        => 40
}

fn without_pitch(phrase: Phrase) -> Phrase { phrase.map(pose => Trio { ..pose, pitch: rest }) }

// The sneeze lasts 136 ticks, and Pitch rests for 40 of them.
test "an unfinished take waits for longer than its card's longest rest would last at half speed" {
  expect sing(sneeze, without_pitch(imitate(sneeze))).sung.size == 30 + 136 + 100
  expect sing(sneeze, without_pitch(imitate(sneeze, trio(_ => 25)))).sung.size
    == 30 + 25 + 136 + 100
}

test "no card's pause ends a take that's sung at half speed" (card: Card, tempo: Tempo) {
  example = card.example(tempo)
  phrase = imitate(example, stretch: 200)
  expect sing(example, phrase).sung.size == 30 + example.size * 2 + 40
  expect sing(example, without_pitch(phrase)).sung.size
    == 30 + example.size * 2 + silence_after(card, tempo)
}

test "two people who start late at half speed are heard out, whoever has the third seat" {
  card = Card.all[each(0..9)]
  example = card.example(:natural)
  third = each(Part.breath, Part.pitch, Part.mouth)
  for player in Player.all {
    cast = trio(part => if part == third { player } else { Player.person })
    phrase = imitate(example, trio(part => if part == third { 10_000 } else { 90 }), stretch: 200)
    silence = if player == :page { 40 } else { silence_after(card, :natural) }
    expect sing(example, phrase, cast).sung.size == last_key_up(phrase) + silence
  }
}

test "a copy that can't be told from a false start and a fresh one gets the whole wait" {
  expect sing(same_note_twice, imitate(same_note_twice)).sung.size == 30 + 230 + 360

  first_note = imitate(same_note_twice)[..30 + 200]
  expect sing(same_note_twice, first_note + same_note_twice).sung.size == 30 + 200 + 230 + 40
}

// Breath's last note is on its first key, and at these paces the rest after that would last 0.8 s.
test "a slow copy of Gasp can be a fresh start, and gets the whole wait" {
  (tempo, late, stretch, silence) = each(
    (Tempo.natural, 0, 150, 40),
    (Tempo.natural, 0, 160, 60),
    (Tempo.natural, -30, 197, 60),
    (Tempo.slow, 0, 110, 80),
    (Tempo.slow, 0, 170, 40),
    (Tempo.slow, -30, 185, 80),
  )
  example = Card.gasp.example(tempo)
  phrase = imitate(example, trio(_ => late), stretch)
  expect sing(example, phrase).sung.size == last_key_up(phrase) + silence
}

// A plain version of when a take ends if nobody finishes: after the longer wait, or at the upper
// limit.
fn unfinished_end(example: Phrase, phrase: Phrase, cast: Cast) -> Int {
  var needed = 40
  for part in Part.all {
    asked = notes(example, part)
    for i in 1..asked.size {
      needed = max(needed, (asked[i].from - asked[i - 1].to) * 2 + 20)
    }
  }

  earliest = 30 + example.size + 20
  latest = earliest + example.size * 2 + 40
  var silent = 1000
  for tick in 0..latest {
    if tick >= earliest and silent >= needed { return tick }
    is_silent = combine(cast, pose_at(phrase, tick), pose_at(example, tick - 30)) == still
    silent = if is_silent { silent + 1 } else { 0 }
  }

  latest
}

test "a take ends after the longer wait, or sooner and just 0.8 seconds after a key" (
  sketch: Sketch,
  cast: Cast,
  before: List<(Pose, u8)>,
  after: List<(Pose, u8)>,
  slowness: u8,
) {
  set_time_limit(120s)
  for example in drawn_cards(sketch) {
    copied = imitate(example, stretch: 50 + Int(slowness) % 151)
    phrase = improvise(before) + copied[..last_key_up(copied)] + improvise(after)
    sung = sing(example, phrase, cast).sung
    expect sung.size <= unfinished_end(example, phrase, cast)
    if sung.size < unfinished_end(example, phrase, cast) {
      expect sung.size == max(30 + example.size + 20, last_key_up(sung) + 40)
      for part in Part.all.filter(seat => cast.of(seat) == :person) {
        expect notes(sung, part).any(note => note.step == notes(example, part).last()?.step)
      }
    }
  }
}
