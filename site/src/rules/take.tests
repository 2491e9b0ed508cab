import ./cards { Card }
import ./helpers { imitate, sing, three_people }
import ./parts { Trio }
import ./phrase { Note, notes }

const sigh = Card.sigh.example(:natural)
const everything: Pose = Trio { breath: 3, pitch: 3, mouth: 3 }

test "the page sings its own seat after the run-up, whatever keys are held" {
  var attempt = Take(sigh, Trio { ..three_people, mouth: :page })
  attempt.record_until(200, everything)
  expect notes(attempt.sung, :breath) == [Note { step: 3, from: 0, to: 200 }]
  expect notes(attempt.sung, :mouth)
    == [Note { step: 2, from: 30, to: 102 }, Note { step: 1, from: 102, to: 162 }]
}

test "a take ends 0.8 seconds after the last key is let go" {
  expect sing(sigh, imitate(sigh)).sung.size == 30 + 132 + 40
  expect sing(sigh, imitate(sigh, stretch: 200)).sung.size == 30 + 264 + 40
}

test "a take waits out the example even if nobody sings" {
  expect sing(sigh, []).sung.size == 30 + 132 + 20
}

test "a stuck key doesn't keep a take going" {
  var attempt = Take(sigh, three_people)
  attempt.record_until(100_000, everything)
  expect attempt.is_over() and attempt.sung.size == 30 + 264 + 40
}

test "no card's pause ends a take that's sung at half speed" (card: Card, is_slow: Bool) {
  example = card.example(if is_slow { :slow } else { :natural })
  expect sing(example, imitate(example, stretch: 200)).sung.size == 30 + example.size * 2 + 40
}

test "an event from the past records nothing" {
  var attempt = Take(sigh, three_people)
  attempt.record_until(10, still)
  attempt.record_until(-5, everything)
  expect attempt.sung == List.filled(10, still)
}
