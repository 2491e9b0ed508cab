import ./alignment { as_counted }

fn press(tick: Int, made: List<Int>) -> Cue {
  Cue { asked: Move { gesture: :press(1), tick }, made }
}

fn lateness(cues: List<Cue>) -> List<Int> {
  answers(cues, as_counted).map(answer => answer.late_ms)
}

test "a player who's very late for a repeated key isn't taken to be early for the next" {
  expect lateness([press(0, [55, 91]), press(36, [55, 91])]) == [500, 500]
}

test "one press can't answer two cues" {
  expect lateness([press(0, [50]), press(36, [50])]) == [-320]
}

test "of several presses, the nearest answers, unless they're all far off" {
  expect lateness([press(0, [5, 34, 80])]) == [80]
  expect lateness([press(0, [0, 80])]).is_empty()
}

fn timing_of(late: List<Int>) -> Timing {
  timing(late.map(late_ms => Answer {
    asked: Move { gesture: :press(1), tick: 0 },
    tick: 0,
    late_ms,
  }))
}

expect timing_of([]) == :unanswered
expect timing_of([60, 60]) == :on_time and timing_of([-60, -60]) == :on_time
expect timing_of([40, 100]) == :lagged(70) and timing_of([-200, 20]) == :led(90)
expect timing_of([-200, 200]) == :uneven
