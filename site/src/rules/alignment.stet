// Lining a take up against its example.
//
// Only two things are forgiven, which are when the singing starts and how fast it goes. A freer
// alignment would bend to meet each late key, and hide the very thing that the ribbons should show.
import ./moves { Cue, cues }
import ./parts { Part, Pose }
import ./take { run_up, slowest }

// How long the take lasts, as a percentage of the example.
pub type Stretch = Int where 50 <= it <= 100 * slowest

// `start` is the tick of the take at which the example begins.
pub data Alignment { start: Int, stretch: Stretch }

// This is how a take lines up if it follows the count-in and keeps the example's pace.
pub const as_counted = Alignment { start: run_up, stretch: 100 }

// The tick of the take that goes with a tick of the example.
pub fn Alignment.take_tick(self, tick: Int) -> Int { @start + (tick * @stretch).floor_div(100) }

// Where a tick of the take falls on the example's timeline, in hundredths of a tick.
pub fn Alignment.place(self, tick: Int) -> Int { ((tick - @start) * 10_000).floor_div(@stretch) }

pub proof fn never_runs_backward(alignment: Alignment, earlier: Int, later: Int) {
  require earlier < later
  claim alignment.take_tick(earlier) <= alignment.take_tick(later)
  claim alignment.place(earlier) < alignment.place(later)
}

// Ribbons are drawn by `place` and judged by `take_tick`, so the two have to agree. A tick of the
// example falls within the tick of the take that goes with it.
pub proof fn is_drawn_where_it_is_judged(alignment: Alignment, tick: Int) {
  spec judged = alignment.take_tick(tick)

  require judged < Int.max_value()

  claim alignment.place(judged) <= tick * 100 <= alignment.place(judged + 1)
}

// Finds the one alignment that suits the three parts best.
pub fn align(example: [Pose], sung: [Pose]) -> Alignment {
  // If every cue was met on the count, nothing is moved.
  spec is_on_the_count = every part: Part {
    every cue in cues(example, sung, part) { cue.made.has(run_up + cue.asked.tick) }
  }

  claim if is_on_the_count { result == as_counted }

  voters = Part.all.map(part => cues(example, sung, part))
  var best = as_counted, least = misfit(as_counted, voters)
  for stretch in 50..=100 * slowest by 2 {
    invariant if is_on_the_count { best == as_counted and least == 0 }

    for start in 0..sung.size {
      candidate = Alignment { start, stretch }
      cost = misfit(candidate, voters)
      if cost < least { (best, least) = (candidate, cost) }
    }
  }

  best
}

// Each part has one vote, however many cues it has, so two players who agree outvote a busy third.
// A change of pace has a small cost too, or it would be used to hide part of one player's lag.
fn misfit(alignment: Alignment, voters: [List<Cue>]) -> Int {
  claim result >= 0
  claim if alignment == as_counted
      and voters.all(part => part.all(cue => cue.made.has(run_up + cue.asked.tick))) {
    result == 0
  }

  votes = voters.sum(part => part.sum(cue => cue_misfit(alignment, cue)) / max(1, part.size))
  votes + (alignment.stretch - 100).abs() * 1000
}

// A move that's more than this many ticks from its cue counts the same as one that's missing.
pub const reach = 25

// The cost grows almost in step with the distance, which makes the fit follow the middle player
// rather than the average. The small square settles it halfway when just two are playing.
fn cue_misfit(alignment: Alignment, cue: Cue) -> Int {
  claim result >= 0
  claim if cue.made.has(alignment.take_tick(cue.asked.tick)) { result == 0 }

  due = alignment.take_tick(cue.asked.tick)
  var distance = reach
  for done, tick in cue.made {
    invariant if cue.made[..done].has(due) { distance == 0 }

    distance = min(distance, (tick - due).abs())
  }

  distance * 10_000 + distance * distance * 50
}
