// Which of a player's moves answers each cue.
import ./alignment { Alignment }
import ./allowances { grace, reach }
import ./moves { Cue, Move, is_rising }
import ./phrase { tick_ms }

// How a player met one cue. `late_ms` is negative if they were early.
pub data Answer { asked: Move, tick: Int, late_ms: Int }

pub fn Answer.is_on_time(self) -> Bool { @late_ms.abs() <= grace * tick_ms }

// A cue that was missed has no answer.
pub fn answers(cues: [Cue], alignment: Alignment) -> List<Answer> {
  // Each answer is a move that the player made, and is as late as the alignment says.
  claim every answer in result {
    any cue in cues { cue.asked == answer.asked and cue.made.has(answer.tick) }
  }

  claim every answer in result {
    answer.late_ms == (answer.tick - alignment.take_tick(answer.asked.tick)) * 20
  }

  // The answers never run backward: a cue that's due later isn't answered by an earlier move.
  claim every first in result {
    every second in result {
      if alignment.take_tick(first.asked.tick) < alignment.take_tick(second.asked.tick) {
        first.tick <= second.tick
      }
    }
  }

  // A cue that's played right on time is always answered.
  claim every cue in cues {
    if cue.made.has(alignment.take_tick(cue.asked.tick)) {
      result.any(answer => answer.asked == cue.asked)
    }
  }

  // A key that goes down within 60 ms of a missed note isn't early or late for another, unless it
  // was also pressed in time for that one.
  claim every answer in result {
    every skipped in cues {
      if answer.asked.gesture is :press(_)
          and skipped.asked.gesture is :press(_)
          and not result.any(other => other.asked == skipped.asked)
          and (answer.tick - alignment.take_tick(skipped.asked.tick)).abs() <= 3 {
        any cue in cues {
          cue.asked == answer.asked
            and cue.made.any(tick => (tick - alignment.take_tick(cue.asked.tick)).abs() <= 3)
        }
      }
    }
  }

  // Someone who makes just the moves that are written, each on its tick, is never late or early.
  claim if cues.all(cue => is_copied(cue, alignment.start)) and alignment.stretch == 100 {
    result.all(answer => answer.late_ms == 0)
  }

  // First each key is paired with its own cues, however early or late it is.
  var paired = cues.filter_map(cue => answer_to(cue, try pair_by_key(cue, alignment), alignment))

  // But keys that come in the wrong order are wrong keys, and not late ones, so those are paired
  // again more strictly.
  if runs_backward(paired, alignment) { paired = pair_by_time(cues, alignment) }

  // Last, a key that was played in place of another loses its answer.
  without_wrong_keys(paired, cues, alignment)
}

fn answer_to(cue: Cue, tick: Int, alignment: Alignment) -> Answer {
  Answer { asked: cue.asked, tick, late_ms: (tick - alignment.take_tick(cue.asked.tick)) * tick_ms }
}

// If the player made this gesture as often as the example does, the two lists are paired in order.
// Otherwise a cue and a move have to be each other's nearest, so that no move is counted twice.
fn pair_by_key(cue: Cue, alignment: Alignment) -> Int? {
  claim if is_copied(cue, alignment.start) and alignment.stretch == 100 {
    result == alignment.take_tick(cue.asked.tick)
  }

  due = alignment.take_tick(cue.asked.tick)
  all_due = cue.written.map(tick => alignment.take_tick(tick))
  if all_due.size != cue.made.size { return mutually_nearest(cue.made, due, all_due) }
  proof if is_copied(cue, alignment.start) { a_copy_pairs_up(cue, alignment.start, cue.made.size) }
  cue.made[cue.written.find(cue.asked.tick) else panic("a cue is one of the example's moves")]
}

// Whether a cue that's due later than another is answered by an earlier move.
fn runs_backward(given: [Answer], alignment: Alignment) -> Bool {
  given.any(
    first => given.any(
      second => first.tick > second.tick
        and alignment.take_tick(first.asked.tick) < alignment.take_tick(second.asked.tick)
    )
  )
}

// Here a move counts only if no other cue, for any key, is nearer to it.
fn pair_by_time(cues: [Cue], alignment: Alignment) -> List<Answer> {
  claim every first in result {
    every second in result {
      if alignment.take_tick(first.asked.tick) < alignment.take_tick(second.asked.tick) {
        first.tick <= second.tick
      }
    }
  }

  all_due = cues.map(cue => alignment.take_tick(cue.asked.tick))
  prove every cue in cues { all_due.has(alignment.take_tick(cue.asked.tick)) }
  paired = cues.filter_map(cue => {
    tick = try mutually_nearest(cue.made, alignment.take_tick(cue.asked.tick), all_due)
    answer_to(cue, tick, alignment)
  })

  prove every found in paired {
    all_due.has(alignment.take_tick(found.asked.tick))
      and is_nearest(alignment.take_tick(found.asked.tick), all_due, found.tick)
  }

  paired
}

// Taking a key for a wrong one leaves its own note unplayed, so the next key may be wrong too.
fn without_wrong_keys(paired: [Answer], cues: [Cue], alignment: Alignment) -> List<Answer> {
  claim every answer in result {
    paired.has(answer) and not is_wrong_key(answer, result, cues, alignment)
  }

  // A cue that's played right on time keeps its answer.
  claim every cue in cues {
    if cue.made.has(alignment.take_tick(cue.asked.tick))
        and paired.any(answer => answer.asked == cue.asked) {
      result.any(answer => answer.asked == cue.asked)
    }
  }

  var given: List<Answer> = paired
  while given.find_where(answer => is_wrong_key(answer, given, cues, alignment)) is some(i) {
    invariant every answer in given { paired.has(answer) }
    invariant every cue in cues {
      if cue.made.has(alignment.take_tick(cue.asked.tick))
          and paired.any(answer => answer.asked == cue.asked) {
        given.any(answer => answer.asked == cue.asked)
      }
    }

    given.remove(i)
  }

  given
}

// A key that goes down this near to an unplayed note is taken to be in its place. It's half of the
// shortest note, since a wrong key is no better timed than a right one.
const wrong_key_reach = 6

// Whether a key went down in place of a note that was never played, and not in time for its own.
fn is_wrong_key(answer: Answer, given: [Answer], cues: [Cue], alignment: Alignment) -> Bool {
  own_due = alignment.take_tick(answer.asked.tick)
  answer.asked.gesture is :press(_)
    and not cues.any(
      cue => cue.asked == answer.asked and cue.made.any(tick => (tick - own_due).abs() <= grace)
    )
    and cues.any(
      cue => cue.asked.gesture is :press(_)
        and (answer.tick - alignment.take_tick(cue.asked.tick)).abs() <= wrong_key_reach
        and not given.any(other => other.asked == cue.asked)
    )
}

// The move that's nearest to `due`, if it's within reach, and none of `all_due` is nearer to it.
fn mutually_nearest(made: [Int], due: Int, all_due: [Int]) -> Int? {
  claim if made.has(due) and all_due.has(due) { result == due }
  claim if result is some(tick) { made.has(tick) and is_nearest(due, all_due, tick) }

  tick = try nearest(made, due)
  if (tick - due).abs() <= reach and nearest(all_due, tick) == due { tick } else { none }
}

fn nearest(ticks: [Int], target: Int) -> Int? { ticks.min_by(tick => (tick - target).abs()) }

spec fn is_nearest(found: Int, ticks: [Int], target: Int) -> Bool {
  every other in ticks { (found - target).abs() <= (other - target).abs() }
}

// Whether the moves that were made are just those that are written, `start` ticks later.
pub spec fn is_copied(cue: Cue, start: Int) -> Bool {
  is_rising(cue.written)
    and is_rising(cue.made)
    and cue.written.all(tick => cue.made.any(made => made == start + tick))
    and cue.made.all(made => cue.written.any(tick => made == start + tick))
}

proof fn a_copy_pairs_up(cue: Cue, start: Int, count: Size) {
  require is_copied(cue, start), count <= cue.written.size, count <= cue.made.size
  claim every i in 0..count { cue.made[i] == start + cue.written[i] }

  if count > 0 { a_copy_pairs_up(cue, start, count - 1) }
}
