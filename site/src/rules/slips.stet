// How far three people were from each other.
import ./answers { Answer }
import ./parts { Part, Trio, trio }

// How many milliseconds a player was behind the others, at each cue that someone else answered too.
pub fn slips(given: Trio<List<Answer>>, part: Part) -> List<Int> {
  // A player has slips just when someone else answered a cue at the same moment as they did.
  spec has_company = any other: Part {
    other != part
      and given.of(part)
        .any(own => given.of(other).any(answer => answer.asked.tick == own.asked.tick))
  }

  claim result.is_empty() == not has_company

  // Lateness that everyone shares is nobody's slip.
  spec is_all_shared = every other: Part {
    every own in given.of(part) {
      every answer in given.of(other) {
        answer.asked.tick != own.asked.tick or answer.late_ms == own.late_ms
      }
    }
  }

  claim if is_all_shared { result.all(ms => ms == 0) }

  // Nor has someone who keeps to the card along with a partner, whatever the third does.
  spec has_partner = any other: Part {
    other != part and given.of(other).all(answer => answer.late_ms == 0)
  }

  claim if has_partner and given.of(part).all(own => own.late_ms == 0) { result.all(ms => ms == 0) }

  given.of(part)
    .filter(answer => is_shared(given, part, answer.asked.tick))
    .map(answer => answer.late_ms - middle_lateness(given, answer.asked.tick))
}

fn is_shared(given: Trio<List<Answer>>, part: Part, moment: Int) -> Bool {
  Part.all.any(other => other != part and lateness_at(given.of(other), moment) is not none)
}

// A part with no answer counts as 0, so the card settles it when just two players disagree.
fn middle_lateness(given: Trio<List<Answer>>, moment: Int) -> Int {
  late = trio(part => lateness_at(given.of(part), moment) else 0)
  late.mouth.clamp(min(late.breath, late.pitch), max(late.breath, late.pitch))
}

// `moment` is a tick of the example.
fn lateness_at(given: [Answer], moment: Int) -> Int? {
  given.first_where(answer => answer.asked.tick == moment)?.late_ms
}
