// Who led and who lagged.
import ./alignment { Alignment }
import ./allowances { grace, reach }
import ./moves { Cue, Move, is_rising }
import ./phrase { tick_ms }

// How a player met one cue. `late_ms` is negative if they were early.
pub data Answer { asked: Move, tick: Int, late_ms: Int }

pub fn Answer.is_on_time(self) -> Bool { @late_ms.abs() <= grace * tick_ms }

// Leaves out the cues that were missed.
pub fn answers(cues: [Cue], alignment: Alignment) -> List<Answer> {
  // Each answer is a move that the player made, and is as late as the alignment says.
  claim every answer in result {
    any cue in cues { cue.asked == answer.asked and cue.made.has(answer.tick) }
  }

  claim every answer in result {
    answer.late_ms == (answer.tick - alignment.take_tick(answer.asked.tick)) * 20
  }

  // The answers never run backward: a cue that's due later isn't answered by an earlier move.
  claim every first in result {
    every second in result {
      if alignment.take_tick(first.asked.tick) < alignment.take_tick(second.asked.tick) {
        first.tick <= second.tick
      }
    }
  }

  // A cue that's played right on time is always answered.
  claim every cue in cues {
    if cue.made.has(alignment.take_tick(cue.asked.tick)) {
      result.any(answer => answer.asked == cue.asked)
    }
  }

  // A key that goes down within 60 ms of a missed note isn't early or late for another, unless it
  // was also pressed in time for that one.
  claim every answer in result {
    every skipped in cues {
      if answer.asked.gesture is :press(_)
          and skipped.asked.gesture is :press(_)
          and not result.any(other => other.asked == skipped.asked)
          and (answer.tick - alignment.take_tick(skipped.asked.tick)).abs() <= 3 {
        any cue in cues {
          cue.asked == answer.asked
            and cue.made.any(tick => (tick - alignment.take_tick(cue.asked.tick)).abs() <= 3)
        }
      }
    }
  }

  // Someone who makes just the moves that are written, each on its tick, is never late or early.
  claim if cues.all(cue => is_copied(cue, alignment.start)) and alignment.stretch == 100 {
    result.all(answer => answer.late_ms == 0)
  }

  // Taking a key for a wrong one leaves its own note unplayed, so the next key may be wrong too.
  var given = pair_in_order(cues, alignment)
  spec paired = given
  while given.find_where(answer => is_wrong_key(answer, given, cues, alignment)) is some(i) {
    invariant every answer in given { paired.has(answer) }
    invariant every cue in cues {
      if cue.made.has(alignment.take_tick(cue.asked.tick)) {
        given.any(answer => answer.asked == cue.asked)
      }
    }

    given.remove(i)
  }

  given
}

// A key that goes down this near to an unplayed note is taken to be in its place. It's half of the
// shortest note, since a wrong key is no better timed than a right one.
const wrong_key_reach = 6

// Whether a key went down in place of a note that was never played, and not in time for its own.
fn is_wrong_key(answer: Answer, given: [Answer], cues: [Cue], alignment: Alignment) -> Bool {
  own_due = alignment.take_tick(answer.asked.tick)
  answer.asked.gesture is :press(_)
    and not cues.any(
      cue => cue.asked == answer.asked and cue.made.any(tick => (tick - own_due).abs() <= grace)
    )
    and cues.any(
      cue => cue.asked.gesture is :press(_)
        and (answer.tick - alignment.take_tick(cue.asked.tick)).abs() <= wrong_key_reach
        and not given.any(other => other.asked == cue.asked)
    )
}

// Finds a move for each cue that has one.
fn pair_in_order(cues: [Cue], alignment: Alignment) -> List<Answer> {
  claim every first in result {
    every second in result {
      if alignment.take_tick(first.asked.tick) < alignment.take_tick(second.asked.tick) {
        first.tick <= second.tick
      }
    }
  }

  paired = cues.filter_map(cue => answer_to(cue, try answering_tick(cue, alignment), alignment))
  if is_in_order(paired, alignment) { return paired }

  // Keys that come in the wrong order are wrong keys, and not late ones. So a move now counts only
  // if no other cue, for any key, is nearer to it.
  all_due = cues.map(cue => alignment.take_tick(cue.asked.tick))
  prove every cue in cues { all_due.has(alignment.take_tick(cue.asked.tick)) }
  strict = cues.filter_map(cue => {
    tick = try mutually_nearest(cue.made, alignment.take_tick(cue.asked.tick), all_due)
    answer_to(cue, tick, alignment)
  })

  prove every found in strict {
    all_due.has(alignment.take_tick(found.asked.tick))
      and is_nearest(alignment.take_tick(found.asked.tick), all_due, found.tick)
  }

  strict
}

// Whether the moves that were made are just those that are written, `start` ticks later.
pub spec fn is_copied(cue: Cue, start: Int) -> Bool {
  is_rising(cue.written)
    and is_rising(cue.made)
    and cue.written.all(tick => cue.made.any(made => made == start + tick))
    and cue.made.all(made => cue.written.any(tick => made == start + tick))
}

proof fn a_copy_pairs_up(cue: Cue, start: Int, count: Size) {
  require is_copied(cue, start), count <= cue.written.size, count <= cue.made.size
  claim every i in 0..count { cue.made[i] == start + cue.written[i] }

  if count > 0 { a_copy_pairs_up(cue, start, count - 1) }
}

spec fn is_nearest(found: Int, ticks: [Int], target: Int) -> Bool {
  every other in ticks { (found - target).abs() <= (other - target).abs() }
}

fn answer_to(cue: Cue, tick: Int, alignment: Alignment) -> Answer {
  Answer { asked: cue.asked, tick, late_ms: (tick - alignment.take_tick(cue.asked.tick)) * tick_ms }
}

fn is_in_order(given: [Answer], alignment: Alignment) -> Bool {
  given.all(
    first => given.all(
      second => first.tick <= second.tick
        or alignment.take_tick(first.asked.tick) >= alignment.take_tick(second.asked.tick)
    )
  )
}

// If the player made this gesture as often as the example does, the two lists are paired in order.
// Otherwise a cue and a move have to be each other's nearest, so that no move is counted twice.
fn answering_tick(cue: Cue, alignment: Alignment) -> Int? {
  claim if is_copied(cue, alignment.start) and alignment.stretch == 100 {
    result == alignment.take_tick(cue.asked.tick)
  }

  due = alignment.take_tick(cue.asked.tick)
  all_due = cue.written.map(tick => alignment.take_tick(tick))
  if all_due.size != cue.made.size { return mutually_nearest(cue.made, due, all_due) }
  proof if is_copied(cue, alignment.start) { a_copy_pairs_up(cue, alignment.start, cue.made.size) }
  cue.made[cue.written.find(cue.asked.tick) else panic("a cue is one of the example's moves")]
}

// The move that's nearest to `due`, if it's within reach, and none of `all_due` is nearer to it.
fn mutually_nearest(made: [Int], due: Int, all_due: [Int]) -> Int? {
  claim if made.has(due) and all_due.has(due) { result == due }
  claim if result is some(tick) { made.has(tick) and is_nearest(due, all_due, tick) }

  tick = try nearest(made, due)
  if (tick - due).abs() <= reach and nearest(all_due, tick) == due { tick } else { none }
}

fn nearest(ticks: [Int], target: Int) -> Int? { ticks.min_by(tick => (tick - target).abs()) }

// A part's timing over a whole take. `uneven` is early in some places and late in others.
pub type Timing = unanswered | on_time | led(ms: Int) | lagged(ms: Int) | uneven

// `late` has the milliseconds by which the player was late at each cue that counts.
pub fn timing(late: [Int]) -> Timing {
  // Nobody is blamed for something that they never did, or for more than they ever did.
  claim if result is :led(blamed) { blamed > 60 and late.any(ms => ms <= -blamed) }
  claim if result is :lagged(blamed) { blamed > 60 and late.any(ms => ms >= blamed) }

  // Someone who's always more than 60 ms early is said to have led, and likewise for late.
  claim if not late.is_empty() and late.all(ms => ms < -60) { result is :led(_) }
  claim if not late.is_empty() and late.all(ms => ms > 60) { result is :lagged(_) }

  // Someone who's always within 60 ms is on time, and someone who never is isn't.
  claim (result == :unanswered) == late.is_empty()
  claim if not late.is_empty() and late.all(ms => ms.abs() <= 60) { result == :on_time }
  claim if late.all(ms => ms.abs() > 60) { result != :on_time }

  if late.is_empty() { return :unanswered }
  allowed_ms = grace * tick_ms
  mean_ms = late.sum() / late.size
  if mean_ms < -allowed_ms { return :led(-mean_ms) }
  if mean_ms > allowed_ms { return :lagged(mean_ms) }
  if late.sum(ms => ms.abs()) / late.size > allowed_ms { :uneven } else { :on_time }
}
