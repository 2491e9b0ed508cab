// The proof that a card can be sung, whatever was recorded for it.
import ./allowances { run_up }
import ./cards { Tempo }
import ./deck { Kept }
import ./outvoting { two_exact_players_are_blameless }
import ./parts { Part }
import ./phrase { pose_at }
import ./take { Take }
import ./verdict { Verdict }

// Three people who copy a kept card exactly from the count get 300 points, with Slowly or without.
pub proof fn an_exact_copy_gets_300(card: Kept, tempo: Tempo, attempt: Take) {
  spec (example, sung) = (attempt.example, attempt.sung)

  require example == tempo.apply(card.draft.phrase)
  require every part: Part { attempt.cast.of(part) == :person }
  require attempt.is_over()
  require every tick, pose in sung { pose == pose_at(example, tick - run_up) }

  claim Verdict(attempt).total() == 300

  two_exact_players_are_blameless(card, tempo, attempt, :breath, :pitch)
  two_exact_players_are_blameless(card, tempo, attempt, :pitch, :mouth)
  two_exact_players_are_blameless(card, tempo, attempt, :mouth, :breath)
}
