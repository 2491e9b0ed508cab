// Whether a person has plainly finished their part of a take.
import ./accuracy { mark }
import ./allowances { Stretch, slowest }
import ./parts { Part, Pose, Step, rest }
import ./phrase { Note, level_at, notes }

// `too_late` is the first tick of the take at which it's too late to start a copy. A part that
// opens with a rest may come in after it, since someone else has kept the take going.
pub fn has_finished(example: [Pose], sung: [Pose], part: Part, too_late: Int) -> Bool {
  has_played_last_note(example, sung, part) and not may_be_midway(example, sung, part, too_late)
}

// Only the last key is looked for, so a wrong key in place of another is as good as the right one.
fn has_played_last_note(example: [Pose], sung: [Pose], part: Part) -> Bool {
  // Nobody is done without playing the last key. Whoever ends with all of the part's keys is.
  spec written = notes(example, part)
  spec made = notes(sung, part)
  claim if result and written.last() is some(note) { sung.any(pose => pose.of(part) == note.step) }
  claim if ends_with_keys(made, made.size - written.size, written) { result }

  // If the part has that key just once, so is whoever plays it as the last note or later, whatever
  // they played before it or after.
  claim if written.last() is some(note)
      and written[..written.size - 1].all(other => other.step != note.step) {
    every i in written.size - 1..made.size { result or made[i].step != note.step }
  }

  (asked, played) = (notes(example, part), notes(sung, part))
  last = asked.last() else return true

  // Where the key also comes earlier, a false start can make that note look like the last. So the
  // key's own presses are counted too, and another key after them may be the copy going on.
  if asked[..asked.size - 1].find_last_where(note => note.step == last.step) is some(earlier) {
    proof presses_add_up(played, played.size - asked.size, asked, last.step)
    return played.size > earlier + 1
      and presses(played, last.step) >= presses(asked, last.step)
      and played[played.size - 1].step == last.step
  }

  // It may be hit by mistake in place of the first key.
  needed = if asked.size == 1 { 0 } else { 1 }
  played.size > needed and played[needed..].any(note => note.step == last.step)
}

fn presses(among: [Note], step: Step) -> Int { among.count(note => note.step == step) }

// `played` has the keys of `asked`, from its note `from` to its end.
spec fn ends_with_keys(played: [Note], from: Int, asked: [Note]) -> Bool {
  from >= 0
    and played.size == from + asked.size
    and (every i, note in asked { played[from + i].step == note.step })
}

proof fn presses_add_up(played: [Note], from: Int, asked: [Note], step: Step) {
  claim if ends_with_keys(played, from, asked) {
    presses(played, step) == presses(played[..from], step) + presses(asked, step)
  }

  if ends_with_keys(played, from, asked) and asked.size > 0 {
    presses_add_up(played[..played.size - 1], from, asked[..asked.size - 1], step)
  }
}

// Whether the latest notes could be a copy that has more to come. Counting notes can't tell, since
// those of a false start are counted too. What came before a copy's first note doesn't matter.
fn may_be_midway(example: [Pose], sung: [Pose], part: Part, too_late: Int) -> Bool {
  claim every pace in 50..=200 {
    every from in 0..sung.size {
      if is_partial_copy(example, sung, part, too_late, from, pace) { result }
    }
  }

  first = example.find_where(pose => pose.of(part) != rest) else return false
  last = example.find_last_where(pose => pose.of(part) != rest) else return false
  last_held = sung.find_last_where(pose => pose.of(part) != rest) else return false
  for stretch in 50..=100 * slowest {
    invariant every pace in 50..stretch {
      every from in 0..sung.size {
        not is_partial_copy(example, sung, part, too_late, from, pace)
      }
    }

    for came_in in 0..sung.size {
      invariant every from in 0..came_in {
        not is_partial_copy(example, sung, part, too_late, from, stretch)
      }

      if level_at(sung, part, came_in) == rest { continue }
      start = came_in - (first * stretch).ceil_div(100)
      if start >= too_late or (sung.size - start) * 100 >= (last + 1) * stretch { continue }
      if follows(example, sung, part, start, came_in, stretch, last_held) { return true }
    }
  }

  false
}

// Whether the part has lost no points since `came_in`, at this start and pace, and has owed no note
// since it let go. It's read backward, since most starts and paces go wrong near the end.
fn follows(
  example: [Pose],
  sung: [Pose],
  part: Part,
  start: Int,
  came_in: Int,
  stretch: Stretch,
  last_held: Int,
) -> Bool {
  require -example.size * slowest <= start <= came_in
  claim if is_copy(example, sung, part, start, came_in, stretch) { result }

  for tick in reverse came_in..sung.size {
    (held, reached) = (sung[tick].of(part), (tick - start) * 100 / stretch)
    if held == level_at(example, part, reached) { continue }
    if tick > last_held or mark(example, part, reached, held) == :miss { return false }
  }

  true
}

// Whether the part is exact from `came_in` on, where the example would have begun at `start`.
spec fn is_copy(
  example: [Pose],
  sung: [Pose],
  part: Part,
  start: Int,
  came_in: Int,
  stretch: Int,
) -> Bool {
  every tick in came_in..sung.size {
    level_at(sung, part, tick) == level_at(example, part, (tick - start) * 100 / stretch)
  }
}

// A copy that began in time, whose first note was sung at `came_in`, and whose last isn't over.
spec fn is_partial_copy(
  example: [Pose],
  sung: [Pose],
  part: Part,
  too_late: Int,
  came_in: Int,
  stretch: Int,
) -> Bool {
  first = example.find_where(pose => pose.of(part) != rest) else return false
  last = example.find_last_where(pose => pose.of(part) != rest) else return false
  start = came_in - (first * stretch + 99) / 100
  is_copy(example, sung, part, start, came_in, stretch)
    and start < too_late
    and level_at(sung, part, came_in) != rest
    and (sung.size - start) * 100 < (last + 1) * stretch
}

// Someone who is copying their part, and has a note still to come, is never taken to have finished,
// whatever they played before they came in.
pub proof fn a_copy_is_not_finished_early(
  example: [Pose],
  sung: [Pose],
  part: Part,
  too_late: Int,
  came_in: Size,
  first: Size,
  last: Size,
  stretch: Int,
) {
  spec start = came_in - (first * stretch + 99) / 100

  require 50 <= stretch <= 200
  require example.find_where(pose => pose.of(part) != rest) == first
  require is_copy(example, sung, part, start, came_in, stretch)
  require start < too_late, level_at(sung, part, came_in) != rest
  require level_at(example, part, last) != rest, (sung.size - start) * 100 < (last + 1) * stretch

  claim not has_finished(example, sung, part, too_late)

  // This entry and pace are among those that `may_be_midway` looks for.
  prove is_partial_copy(example, sung, part, too_late, came_in, stretch)
}

// Nor is someone who has played the first `reached` of their keys in any rhythm, and has more to
// come, after a false start of `fumbled` notes that kept off their last key.
pub proof fn a_rough_copy_is_not_finished_early(
  example: [Pose],
  sung: [Pose],
  part: Part,
  too_late: Int,
  fumbled: Size,
  reached: Size,
) {
  spec (written, made) = (notes(example, part), notes(sung, part))

  require reached < written.size, made.size == fumbled + reached
  require every i in 0..fumbled { made[i].step != written[written.size - 1].step }
  require every i in 0..reached { made[fumbled + i].step == written[i].step }

  claim not has_finished(example, sung, part, too_late)

  last_key = written[written.size - 1].step
  presses_add_up(made, fumbled, written[..reached], last_key)
  prove presses(made, last_key) < presses(written, last_key)
}
