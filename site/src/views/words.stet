// What the page says about a take, or a card that it won't make.
import ../rules/deck { Refusal }
import ../rules/parts { Part }
import ../rules/phrase { has_note }
import ../rules/timing { Timing }
import ../rules/verdict { Verdict, star_points }

pub fn describe(verdict: Verdict, part: Part) -> Text {
  overall: Text = match verdict.timing(part) {
    :unanswered => return "Missed every cue"
    :on_time => "On time"
    :led(ms) => "Led by {ms} ms"
    :lagged(ms) => "Lagged by {ms} ms"
    :uneven => "Early and late"
  }

  missed = verdict.ribbons.of(part).missed
  if missed.is_empty() { overall } else { "{overall}, missed {missed.size}" }
}

pub fn headline(verdict: Verdict) -> Str {
  people = verdict.people()
  weakest = people.map(part => verdict.points(part)).min() else return "The page sang alone."
  if silent_seats(verdict) == people { return "Not a peep!" }
  if verdict.is_alive() { return "It's alive!" }
  if weakest >= star_points { return "Beautifully done." }
  if weakest >= 60 { "Nearly breathing." } else { "Still a little wooden." }
}

pub fn summary(verdict: Verdict) -> Text {
  people = verdict.people()
  if people.is_empty() { return "It earns no points, so take a seat below." }

  [
    "{verdict.total()} of {100 * people.size} points.",
    if verdict.is_together_off_rhythm() { "Together, but off the card's rhythm." } else { "" },
    name_those(verdict, "led", overall => overall is :led(_)),
    name_those(verdict, "lagged", overall => overall is :lagged(_)),
    pace(verdict.alignment.stretch),
    offer_to_fill(verdict),
  ]
    .filter(sentence => not sentence.is_empty())
    .join(" ")
}

fn name_those(verdict: Verdict, verb: Str, fits: fn(Timing) -> Bool) -> Text {
  parts = Part.all.filter(part => fits(verdict.timing(part)))
  if parts.is_empty() { "" } else { "{titles(parts)} {verb}." }
}

fn silent_seats(verdict: Verdict) -> List<Part> {
  verdict.people().filter(part => not has_note(verdict.attempt.sung, part))
}

fn offer_to_fill(verdict: Verdict) -> Text {
  silent = silent_seats(verdict)
  if silent.is_empty() or silent == verdict.people() { return "" }
  "The page can play {titles(silent)} for you."
}

fn titles(parts: [Part]) -> Text {
  names = parts.map(part => part.title)
  if names is [first, second, third] {
    "{first}, {second} and {third}"
  } else {
    names.join(" and ")
  }
}

expect titles([:pitch]) == "Pitch"
expect titles([:breath, :mouth]) == "Breath and Mouth"
expect titles(Part.all) == "Breath, Pitch and Mouth"

// A difference of a few percent isn't worth a remark.
fn pace(stretch: Int) -> Text {
  if stretch > 105 { return "You took {stretch - 100}% longer, which is fine." }
  if stretch < 95 { return "You took {100 - stretch}% less time, which is fine." }
  ""
}

pub fn refusal(reason: Refusal) -> Text {
  match reason {
    :flawed(:too_short) => "That's too short for a card."
    :flawed(:silent(part)) => "{part.title} has nothing to sing."
    :flawed(:alone(part)) => "{part.title} never moves with anyone."
    :bad_name => "Give it a name of 1 to 12 characters."
    :name_taken => "There's already a card called that."
    :full => "The deck is full. Delete a card first."
  }
}
