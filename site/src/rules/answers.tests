import ./alignment { as_counted }

// How late each answer is, if one key is asked for and pressed at these ticks.
fn lateness(written: List<Int>, made: List<Int>) -> List<Int> {
  presses = written.map(tick => Cue { asked: Move { gesture: :press(1), tick }, written, made })
  answers(presses, as_counted).map(answer => answer.late_ms)
}

test "a player who's very late for a repeated key isn't taken to be early for the next" {
  expect lateness([0, 36], [55, 91]) == [500, 500]
}

test "one press can't answer two cues" { expect lateness([0, 36], [50]) == [-320] }

test "of several presses, the nearest answers, unless they're all far off" {
  expect lateness([0], [5, 34, 80]) == [80]
  expect lateness([0], [0, 80]).is_empty()
}
