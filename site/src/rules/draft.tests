import ./helpers { Held, improvise, in_unison, phrase_of }

fn draft_of(keys: List<Held>) -> Draft { tidy(phrase_of(keys)) }

test "moves that are nearly together are made together, and the silence around them goes" {
  draft = draft_of([
    (:breath, 3, 400, 1100), (:breath, 2, 1160, 1900), (:pitch, 3, 460, 1220),
    (:pitch, 1, 1220, 1840), (:mouth, 2, 540, 1300), (:mouth, 1, 1300, 1980),
  ])
  expect draft.phrase == phrase_of([
    (:breath, 3, 0, 700), (:breath, 2, 700, 1440), (:pitch, 3, 0, 700), (:pitch, 1, 700, 1440),
    (:mouth, 2, 0, 700), (:mouth, 1, 700, 1440),
  ])
}

test "a move 220 ms after an opening joins it, one at 240 ms doesn't, and a tap is lost" {
  breath: List<Held> = [(:breath, 1, 0, 600), (:breath, 2, 600, 1600)]
  mouth: List<Held> = [(:mouth, 1, 0, 840), (:mouth, 2, 840, 1600)]
  sung: List<Held> = [(:pitch, 1, 0, 820), (:pitch, 2, 820, 1600), (:pitch, 3, 1100, 1200)]
  expect draft_of(breath + mouth + sung).phrase
    == phrase_of(breath + mouth + [(:pitch, 1, 0, 600), (:pitch, 2, 600, 1600)])
}

test "a tap that leaves no note still opens a moment" {
  draft = draft_of([(:mouth, 1, 0, 100), (:breath, 2, 200, 1000), (:pitch, 2, 300, 1000)])
  expect draft.phrase == phrase_of([(:breath, 2, 0, 1000), (:pitch, 2, 300, 1000)])
}

expect tidy([]).phrase.is_empty() and draft_of(in_unison(500, 720)).phrase.is_empty()
expect draft_of(in_unison(500, 740)).phrase.size == 12

// The README's rule, which lists the moves and then gathers them into moments.
fn plain_tidy(sung: Phrase) -> Phrase {
  padded = [still] + sung + [still]
  var moments = List<(Int, Pose)>()
  for i in 1..padded.size {
    if padded[i] == padded[i - 1] { continue }
    if moments.last() is some((opened_ms, _)) and i * 20 - opened_ms < 240 {
      moments[moments.size - 1].1 = padded[i]
    } else {
      moments.push((i * 20, padded[i]))
    }
  }

  var phrase = List<Pose>()
  for i in 1..moments.size {
    phrase += List.filled((moments[i].0 - moments[i - 1].0) / 20, moments[i - 1].1)
  }

  while phrase.first() == still { _ = phrase.remove(0) }
  while phrase.last() == still { _ = phrase.pop() }
  phrase
}

test "anything is tidied as the plain rule says, and tidying it again changes nothing" (
  poses: List<(Pose, u8)>,
) {
  draft = tidy(improvise(poses))
  expect draft.phrase == plain_tidy(improvise(poses))
  expect tidy(draft.phrase) == draft
}

test "a card needs a second, a note in each part, and a moment for each to share" {
  duet: List<Held> = [(:breath, 2, 0, 1200), (:pitch, 2, 0, 1200)]
  expect draft_of(in_unison(0, 980)).flaw() == Flaw.too_short
  expect draft_of(in_unison(0, 1000)).flaw() is none
  expect draft_of(duet).flaw() == Flaw.silent(:mouth)
  expect draft_of(duet + [(:mouth, 2, 300, 900)]).flaw() == Flaw.alone(:mouth)
  expect draft_of(duet + [(:mouth, 2, 300, 1200)]).flaw() is none
  expect draft_of(duet + [(:mouth, 2, 0, 900)]).flaw() is none
  expect draft_of(duet + [(:mouth, 2, 1200, 1500)]).flaw() is none
}

test "the first flaw is the one that's given, and Breath is tried before Pitch and Mouth" {
  expect draft_of([]).flaw() == Flaw.too_short
  expect draft_of([(:mouth, 1, 0, 1000)]).flaw() == Flaw.silent(:breath)
  expect draft_of([(:breath, 1, 0, 1000)]).flaw() == Flaw.silent(:pitch)
  expect draft_of([(:breath, 1, 0, 2000), (:pitch, 1, 300, 1700), (:mouth, 1, 600, 1400)]).flaw()
    == Flaw.alone(:breath)
}
