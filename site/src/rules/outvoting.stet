// The proof that two people who are exact outvote the third.
import ./accuracy { accuracy }
import ./alignment { align, as_counted }
import ./allowances { run_up }
import ./answers { answers, is_copied }
import ./cards { Tempo }
import ./deck { Kept }
import ./draft { Draft }
import ./moves { cues }
import ./parts { Part, Pose, rest }
import ./phrase { has_note, level_at, pose_at }
import ./take { Take }
import ./verdict { Verdict, two_on_the_tick_are_on_time }

// Two people who copy their parts of a kept card exactly from the count get 100 and are on time,
// whatever the third does.
pub proof fn two_exact_players_are_blameless(
  card: Kept,
  tempo: Tempo,
  attempt: Take,
  part: Part,
  partner: Part,
) {
  spec (example, sung) = (attempt.example, attempt.sung)

  require example == tempo.apply(card.draft.phrase)
  require every seat: Part { attempt.cast.of(seat) == :person }
  require attempt.is_over()
  require part != partner, is_exact(example, sung, part), is_exact(example, sung, partner)

  claim Verdict(attempt).points(part) == 100
  claim Verdict(attempt).timing(part) == :on_time

  keeps_its_notes(card.draft, tempo, part)
  meets_every_cue(example, sung, part)
  meets_every_cue(example, sung, partner)
  prove align(example, sung) == as_counted
  prove accuracy(example, sung, part, as_counted) == 100 by {
    prove every tick in Int.min_value() + 3..Int.max_value() - 2 {
      level_at(example, part, tick) == level_at(example, part, tick - 3)
        or level_at(example, part, tick) == level_at(example, part, tick + 3)
    } by {
      is_steady(card.draft, tempo, tick)
    }
  }

  two_on_the_tick_are_on_time(Verdict(attempt), part, partner)
}

proof fn meets_every_cue(example: [Pose], sung: [Pose], part: Part) {
  spec asked = cues(example, sung, part)

  require sung.size > run_up + example.size, is_exact(example, sung, part)

  claim every cue in asked { cue.made.has(run_up + cue.asked.tick) }
  claim answers(asked, as_counted).all(answer => answer.late_ms == 0)
  claim if example.any(pose => pose.of(part) != rest) { not answers(asked, as_counted).is_empty() }

  prove every cue in asked { is_copied(cue, run_up) }
}

spec fn is_exact(example: [Pose], sung: [Pose], part: Part) -> Bool {
  every tick, pose in sung { pose.of(part) == level_at(example, part, tick - run_up) }
}

proof fn keeps_its_notes(draft: Draft, tempo: Tempo, part: Part) {
  require has_note(draft.phrase, part)
  claim tempo.apply(draft.phrase).any(pose => pose.of(part) != rest)

  prove every tick, pose in draft.phrase {
    tempo.apply(draft.phrase)[(tick * tempo.percent + 99) / 100] == pose
  }
}

// No pose is so short that it falls between the two ends of the 60 ms that are free.
proof fn is_steady(draft: Draft, tempo: Tempo, tick: Int) {
  spec example = tempo.apply(draft.phrase)

  require Int.min_value() + 3 <= tick < Int.max_value() - 2

  claim pose_at(example, tick) == pose_at(example, tick - 3)
    or pose_at(example, tick) == pose_at(example, tick + 3)
}
