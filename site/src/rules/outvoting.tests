// Two who agree outvote the third.
import ./alignment { Alignment }
import ./allowances { Stretch }
import ./cards { Card }
import ./helpers { Held, Mistake, Sketch, drawn_cards, imitate, phrase_of, sing, with_mistakes }
import ./parts { trio }
import ./phrase { Phrase }

fn is_blameless(verdict: Verdict, part: Part) -> Bool {
  verdict.points(part) == 100 and verdict.timing(part) == :on_time
}

test "two who agree only as closely as people do still outvote the third" {
  relay: List<Held> = [
    (:breath, 1, 0, 1000), (:pitch, 2, 2000, 3500), (:mouth, 3, 0, 1000), (:mouth, 2, 1000, 3500),
  ]
  sung: List<Held> = [
    (:breath, 1, 300, 1300), (:pitch, 2, 1960, 3520), (:mouth, 3, 20, 960), (:mouth, 2, 960, 3480),
  ]
  verdict = Verdict(sing(phrase_of(relay), imitate(phrase_of(sung))))
  expect is_blameless(verdict, :pitch) and is_blameless(verdict, :mouth)
  expect verdict.timing(:breath) is :lagged(_)
}

// Two people copy `example` from `start` at one pace. The third has a start and a pace of their
// own.
fn two_against_one(
  example: Phrase,
  odd_one: Part,
  start: Int,
  stretch: Int,
  odd_start: Int,
  odd_stretch: Int,
) -> Phrase {
  var phrase = imitate(example, trio(_ => start), stretch)
  for tick, pose in imitate(example, trio(_ => odd_start), odd_stretch) {
    phrase[tick].of(odd_one) = pose.of(odd_one)
  }

  phrase
}

test "two who copy any card at its pace get 100 and are on time, whatever the third does" (
  card: Card?,
  sketch: Sketch,
  tempo: Tempo,
  late: u8?,
  odd_late: u8,
  odd_stretch: Stretch?,
  mistakes: List<Mistake>,
) {
  set_time_limit(120s)
  cards: List<Phrase> = if card is some(known) {
    [known.example(:natural)]
  } else {
    drawn_cards(sketch)
  }

  for example in cards.map(phrase => tempo.apply(phrase)) {
    start = Int(late else 0) % 50
    odd_start = start + (Int(odd_late) + 45) % 60 - 30
    for odd_one in Part.all {
      phrase = two_against_one(example, odd_one, start, 100, odd_start, odd_stretch else 100)
      own_mistakes = mistakes.map(mistake => Mistake { ..mistake, part: odd_one })
      verdict = Verdict(sing(example, with_mistakes(phrase, own_mistakes)))
      expect verdict.alignment == Alignment { start: run_up + start, stretch: 100 }
      expect Part.all.all(part => part == odd_one or is_blameless(verdict, part))
    }
  }
}

test "two who share another pace are on time, though the third is 300 ms behind" {
  set_time_limit(120s)
  for seed in 0..30 {
    (example, odd_one) = (drawn_cards(Sketch { seed: u64(seed) })[0], Part.all[seed % 3])
    stretch = 55 + 5 * seed
    verdict = Verdict(sing(example, two_against_one(example, odd_one, 10, stretch, 25, stretch)))
    expect Part.all.all(part => part == odd_one or verdict.timing(part) == :on_time)
  }
}
