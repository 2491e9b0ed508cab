import ./parts { Trio }

fn breathing(levels: List<Level>) -> Phrase {
  levels.map(level => Trio { breath: level, pitch: 2, mouth: 0 })
}

test "notes are the runs of one key, without the rests" {
  phrase = breathing([0, 1, 1, 3, 0, 0, 3])
  expect notes(phrase, :breath) == [
    Note { step: 1, from: 1, to: 3 },
    Note { step: 3, from: 3, to: 4 },
    Note { step: 3, from: 6, to: 7 },
  ]
  expect notes(phrase, :pitch) == [Note { step: 2, from: 0, to: 7 }]
  expect notes(phrase, :mouth).is_empty()
}

test "the notes say which key is down at every tick" (phrase: Phrase, part: Part) {
  found = notes(phrase, part)
  for tick, pose in phrase {
    expect pose.of(part) == (found.first_where(note => note.from <= tick < note.to)?.step else rest)
  }
}

test "the singing runs from its first key to its last, with any rests between them" {
  air: Pose = Trio { ..still, breath: 1 }
  phrase = [still, air, still, air, still, still]
  expect sounding(phrase) == Span { from: 1, to: 4 } and sounding([still, still]) is none
  expect has_note(phrase, :breath) and not has_note(phrase, :pitch)
}
