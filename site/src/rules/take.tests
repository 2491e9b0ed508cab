// How a take is recorded, and its lower and upper limits.
import ./helpers { everything, sigh, sing, sneeze, three_people }
import ./parts { Trio }
import ./phrase { Note, notes }

test "the page sings its own seat after the run-up, whatever keys are held" {
  var attempt = Take(sigh, Trio { ..three_people, mouth: :page })
  attempt.record_until(200, everything)
  expect notes(attempt.sung, :breath) == [Note { step: 3, from: 0, to: 200 }]
  expect notes(attempt.sung, :mouth)
    == [Note { step: 2, from: 30, to: 102 }, Note { step: 1, from: 102, to: 162 }]
}

test "an event from the past records nothing" {
  var attempt = Take(sigh, three_people)
  attempt.record_until(10, still)
  attempt.record_until(-5, everything)
  expect attempt.sung == List.filled(10, still)
}

test "a take ends on the same tick when it's recorded all at once" {
  var attempt = Take(sneeze, Trio { breath: :page, pitch: :page, mouth: :page })
  attempt.record_until(100_000, still)
  expect attempt.sung.size == 30 + 136 + 40
}

test "a take waits out the example even if nobody sings" {
  expect sing(sigh, []).sung.size == 30 + 132 + 20
}

test "a stuck key doesn't keep a take going" {
  var attempt = Take(sigh, three_people)
  attempt.record_until(100_000, everything)
  expect attempt.is_over() and attempt.sung.size == 30 + 132 + 20 + 264 + 40
}

test "the upper limit leaves room for a late start, and can't be put off by tapping" {
  stuck = List.filled(1000, everything)
  expect sing(sigh, List.filled(30 + 100, still) + stuck).sung.size == 30 + 152 + 264 + 40

  tapping = List.filled_by(30 + 250, tick => if tick % 20 == 0 { everything } else { still })
  expect sing(sigh, tapping + stuck).sung.size == 30 + 152 + 264 + 40
}
