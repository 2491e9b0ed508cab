// Who led and who lagged, among three people.
import ./allowances { Stretch, run_up }
import ./cards { Card, Tempo }
import ./helpers { Mistake, imitate, in_rhythm, on_time, points_by_part, sigh, sing, with_mistakes }
import ./parts { Player, still }
import ./phrase { Phrase, level_at }
import ./take { Take }
import ./timing { Timing }
import ./verdict { Verdict }

test "the leader and the laggard are named, and only they lose points" {
  verdict = Verdict(sing(sigh, imitate(sigh, Trio { breath: -8, pitch: 0, mouth: 12 })))
  expect Part.all.map(part => verdict.timing(part)) == [:led(160), :on_time, :lagged(240)]

  // Breath misses 5 ticks at each of 4 cues, and hits 132 - 3 * 5. So that's 117 of 137.
  // Mouth misses 9 ticks at each of 3 cues, and hits 132 - 2 * 9. So that's 114 of 141.
  expect points_by_part(verdict) == [85, 100, 80]
  expect verdict.total() == 265 and not verdict.is_alive()
}

test "a slip is measured from the middle lateness, where a part with no cue counts as 0" {
  question = Card.question.example(:natural)
  held_on = question + List.filled(30, question[99])
  verdict = Verdict(sing(question, imitate(held_on, Trio { ..on_time, mouth: 10 })))
  given = trio(part => verdict.ribbons.of(part).answers)
  expect Part.all.map(part => slips(given, part))
    == [[0, 0, 0], [0, 0, -200, 0], [200, 200, 0, 200]]
}

test "a false start that all three share doesn't excuse one who then comes in late" {
  var phrase = imitate(sigh)
  for tick in 0..5 { phrase[tick] = sigh[0] }
  for tick in 30..45 { phrase[tick].mouth = 0 }
  verdict = Verdict(sing(sigh, phrase))
  expect Part.all.map(part => verdict.timing(part)) == [:on_time, :on_time, :lagged(100)]
}

// All three move together. Each beat lasts from a tenth as long as it should to twice as long, and
// then they lift every key for a gap that's too short to end the take.
fn sing_as_one(example: Phrase, lengths: [u8], gaps: [u8]) -> Take {
  percents = lengths.map(length => 10 + Int(length) % 191)
  sing(
    example,
    List.filled(run_up, still) + in_rhythm(example, percents, gaps.map(gap => Int(gap) % 40)),
  )
}

test "three people who move as one are on time, in any rhythm" (
  card: Card,
  tempo: Tempo,
  lengths: [u8; 6],
) {
  verdict = Verdict(sing_as_one(card.example(tempo), lengths, [0; 6]))
  expect Part.all.all(part => verdict.timing(part) == :on_time)
}

test "three people who move as one and answer every cue are on time, whatever gaps they leave" (
  lengths: [u8; 6],
  gaps: [u8; 6],
) {
  set_time_limit(120s)
  for card in Card.all {
    verdict = Verdict(sing_as_one(card.example(:natural), lengths, gaps))
    if Part.all.all(part => verdict.ribbons.of(part).missed.is_empty()) {
      expect Part.all.all(part => verdict.timing(part) == :on_time)
    }
  }
}

// Whether everyone did at `tick` of the take what the card asks of them at `moment`.
fn all_moved(attempt: Take, moment: Int, tick: Int) -> Bool {
  Part.all.all(part => {
    (from, to) =
      (level_at(attempt.example, part, moment - 1), level_at(attempt.example, part, moment))
    (before, after) = (level_at(attempt.sung, part, tick - 1), level_at(attempt.sung, part, tick))
    from == to or (before != after and if to == 0 { before == from } else { after == to })
  })
}

fn plain_as_one(verdict: Verdict) -> Bool {
  given = Part.all.flat_map(part => verdict.ribbons.of(part).answers)
  joined = given.filter(answer => all_moved(verdict.attempt, answer.asked.tick, answer.tick))
  Part.all.all(part => verdict.ribbons.of(part).missed.is_empty())
    and given.all(answer => joined.any(other => other.asked.tick == answer.asked.tick))
}

// The README's rule for who led and who lagged, which goes through the card a tick at a time.
fn plain_timing(verdict: Verdict, part: Part) -> Timing {
  if verdict.people().size == 3 and plain_as_one(verdict) { return :on_time }
  var from_others = List<Int>(), from_card = List<Int>()
  for tick in 0..=verdict.attempt.example.size {
    late = Part.all.map(
      seat => verdict.ribbons.of(seat).answers
        .first_where(answer => answer.asked.tick == tick)?.late_ms
    )
    own = late[Int(part)] else continue
    from_card.push(own)
    if verdict.people().size == 3 and late.count(ms => ms is not none) > 1 {
      from_others.push(own - late.map(ms => ms else 0).sorted()[1])
    }
  }

  counted = if from_others.is_empty() { from_card } else { from_others }
  if counted.is_empty() { return :unanswered }
  mean = counted.sum() / counted.size
  if mean.abs() > 60 {
    return if mean < 0 { :led(-mean) } else { :lagged(mean) }
  }

  if counted.sum(ms => ms.abs()) / counted.size > 60 { :uneven } else { :on_time }
}

test "any take gets the plain rule's leaders and laggards" (
  card: Card,
  page_seat: Part?,
  mistakes: List<Mistake>,
  stretch: Stretch,
  late: Trio<u8>,
) {
  set_time_limit(120s)
  example = card.example(:natural)
  cast = trio(part => if part == page_seat { Player.page } else { Player.person })
  phrase = imitate(example, trio(part => Int(late.of(part) % 40) - 10), stretch)
  verdict = Verdict(sing(example, with_mistakes(phrase, mistakes), cast))
  for part in Part.all { expect verdict.timing(part) == plain_timing(verdict, part) }
}
