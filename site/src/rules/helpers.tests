// Ways to write phrases and takes for the tests.
import ./parts { Cast, Part, Pose, Trio, trio }
import ./phrase { Phrase, level_at, pose_at }
import ./take { Take, run_up }

pub const three_people: Cast = Trio { breath: :person, pitch: :person, mouth: :person }
pub const on_time: Trio<Int> = Trio { breath: 0, pitch: 0, mouth: 0 }

// Sings `phrase` from the start of the run-up, and then lets go until the take is over.
pub fn sing(example: Phrase, phrase: Phrase, cast: Cast = three_people) -> Take {
  var attempt = Take(example, cast)
  while not attempt.is_over() {
    attempt.record_until(attempt.sung.size + 1, pose_at(phrase, attempt.sung.size))
  }

  attempt
}

// Waits out the run-up, and copies `example` so that it takes `stretch` percent as long, with each
// part late by some ticks.
pub fn imitate(example: Phrase, late: Trio<Int> = on_time, stretch: Int = 100) -> Phrase {
  List.filled_by(
    run_up + example.size * 4,
    tick => trio(
      part => level_at(example, part, ((tick - run_up - late.of(part)) * 100).floor_div(stretch))
    ),
  )
}
