// Lining a take up against its example.
//
// Only two things are forgiven, which are when the singing starts and how fast it goes. A freer
// alignment would bend to meet each late key, and hide the very thing that the ribbons should show.
import ./allowances { Stretch, grace, reach, run_up, slowest }
import ./moves { Cue, cues }
import ./parts { Part, Pose, Trio, trio }

// `start` is the tick of the take at which the example begins.
pub data Alignment { start: Int, stretch: Stretch }

// This is how a take lines up if it follows the count-in and keeps the example's pace.
pub const as_counted = Alignment { start: run_up, stretch: 100 }

// The tick of the take that goes with a tick of the example.
pub fn Alignment.take_tick(self, tick: Int) -> Int { @start + (tick * @stretch).floor_div(100) }

// Where a tick of the take falls on the example's timeline, in hundredths of a tick.
pub fn Alignment.place(self, tick: Int) -> Int { ((tick - @start) * 10_000).floor_div(@stretch) }

pub proof fn never_runs_backward(alignment: Alignment, earlier: Int, later: Int) {
  require earlier < later
  claim alignment.take_tick(earlier) <= alignment.take_tick(later)
  claim alignment.place(earlier) < alignment.place(later)
}

// Ribbons are drawn by `place` and judged by `take_tick`, so the two have to agree. A tick of the
// example falls within the tick of the take that goes with it.
pub proof fn is_drawn_where_it_is_judged(alignment: Alignment, tick: Int) {
  spec judged = alignment.take_tick(tick)

  require judged < Int.max_value()

  claim alignment.place(judged) <= tick * 100 <= alignment.place(judged + 1)
}

// Finds the one alignment that suits the three parts best, unless two of them outvote the third.
pub fn align(example: [Pose], sung: [Pose]) -> Alignment {
  // If two parts met every cue on the count, nothing is moved.
  spec are_two_on_the_count = any odd_one: Part {
    every part: Part {
      part == odd_one or is_on_the_count(cues(example, sung, part))
    }
  }

  claim if are_two_on_the_count { result == as_counted }

  voters = trio(part => cues(example, sung, part))
  (for_three, for_two) = best_fits(voters, sung.size)

  // Two who are exact at the card's pace aren't moved at all.
  if for_two.cost == 0 or is_outvoted(for_three.alignment, for_two.alignment, voters) {
    return for_two.alignment
  }

  for_three.alignment
}

spec fn is_on_the_count(asked: [Cue]) -> Bool {
  every cue in asked { cue.made.has(run_up + cue.asked.tick) }
}

// The best alignment that a search has found so far, and its misfit.
data Fit { alignment: Alignment, cost: Int }

// In a tie the earlier one stays.
fn Fit.consider(edit self, candidate: Alignment, cost: Int) {
  if cost < @cost { (@alignment, @cost) = (candidate, cost) }
}

// Returns the best fit for all three parts, and the best for any two. It tries the count, and then
// every start in a take of `length` ticks, at paces that are 2% apart. The two searches don't
// affect each other. They share a loop because they need the same votes, which take nearly all the
// time.
fn best_fits(voters: Trio<List<Cue>>, length: Size) -> (Fit, Fit) {
  // No misfit is below 0, so nothing beats the count for two who are exactly on it.
  spec is_count_perfect = misfit(as_counted, voters).of_two == 0
  claim if is_count_perfect { result.1 == Fit { alignment: as_counted, cost: 0 } }

  counted = misfit(as_counted, voters)
  var for_three = Fit { alignment: as_counted, cost: counted.of_three }
  var for_two = Fit { alignment: as_counted, cost: counted.of_two }
  for stretch in 50..=100 * slowest by 2 {
    invariant if is_count_perfect { for_two == Fit { alignment: as_counted, cost: 0 } }

    for start in 0..length {
      candidate = Alignment { start, stretch }
      cost = misfit(candidate, voters)
      for_three.consider(candidate, cost.of_three)
      for_two.consider(candidate, cost.of_two)
    }
  }

  (for_three, for_two)
}

// Whether the two closest parts outvote the third. Where the parts cover different stretches of a
// card, a change of pace can meet a late player halfway, and put the blame on two who agree.
fn is_outvoted(for_three: Alignment, for_two: Alignment, voters: Trio<List<Cue>>) -> Bool {
  closest = Part.all.sorted_by(part => vote(for_two, voters.of(part)))[..2]
  their_cues = closest.flat_map(part => voters.of(part))

  // They agree if their own fit has them on time at every cue.
  furthest_out = their_cues.map(cue => distance(for_two, cue)).max() else return false
  if furthest_out > grace { return false }

  // Their own fit lies between them, and the third may settle which of them to follow, which puts
  // the other twice as far out. So the fit of all three is only overruled if it puts one of them
  // further out than that, and off time too.
  their_cues.any(cue => distance(for_three, cue) > max(grace, 2 * furthest_out))
}

// A misfit is made of these three costs. The first is for each tick between a cue and its move.
// It's by far the largest, which makes the fit follow the middle player rather than the average.
const cost_per_tick = 10_000

// This one is for the square of those ticks, and settles the fit halfway when just two are playing.
const cost_per_tick_squared = 50

// A change of pace has a small cost too, or it would be used to hide part of one player's lag.
const cost_per_percent_of_pace = 1000

// How badly an alignment suits all three parts, and the two that it suits best.
data Misfit { of_three: Int, of_two: Int }

fn misfit(alignment: Alignment, voters: Trio<List<Cue>>) -> Misfit {
  claim result.of_two >= 0
  claim every odd_one: Part {
    if alignment == as_counted
        and (every part: Part { part == odd_one or is_on_the_count(voters.of(part)) }) {
      result.of_two == 0
    }
  }

  votes = trio(part => vote(alignment, voters.of(part)))
  pace_cost = (alignment.stretch - 100).abs() * cost_per_percent_of_pace
  of_three = votes.breath + votes.pitch + votes.mouth + pace_cost
  Misfit { of_three, of_two: of_three - max(votes.breath, max(votes.pitch, votes.mouth)) }
}

// Each part has one vote, however many cues it has, so a busy part counts for no more than another.
fn vote(alignment: Alignment, asked: [Cue]) -> Int {
  claim result >= 0
  claim if alignment == as_counted and is_on_the_count(asked) { result == 0 }

  asked.sum(cue => cue_misfit(alignment, cue)) / max(1, asked.size)
}

fn cue_misfit(alignment: Alignment, cue: Cue) -> Int {
  ticks = distance(alignment, cue)
  ticks * cost_per_tick + ticks * ticks * cost_per_tick_squared
}

// How many ticks a cue is from the nearest move that could answer it.
fn distance(alignment: Alignment, cue: Cue) -> Int {
  claim result >= 0
  claim if cue.made.has(alignment.take_tick(cue.asked.tick)) { result == 0 }

  due = alignment.take_tick(cue.asked.tick)
  var nearest = reach
  for tick in cue.made { nearest = min(nearest, (tick - due).abs()) }

  nearest
}
