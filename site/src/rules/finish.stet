// Whether a person has plainly finished their part of a take.
import ./accuracy { mark }
import ./allowances { Stretch, slowest }
import ./parts { Part, Pose, Step, rest }
import ./phrase { Note, Phrase, level_at, notes }

// What one person has sung so far, and what was asked of them. `too_late` is the first tick of the
// take at which it's too late to start a copy. It borrows whole phrases, since slices of them are
// slower to search in a browser.
pub data Progress { example: read Phrase, sung: read Phrase, part: Part, too_late: Int }

// A copy of a part at some start and pace, whatever was pressed before it. Its example would have
// begun at the tick `start` of the take, and its first note went down at `came_in`. That's later if
// the part opens with a rest, and may even be after `too_late`, while others keep the take going.
pub data FreshCopy { start: Int, came_in: Size, stretch: Stretch }

pub fn Progress.has_finished(self) -> Bool {
  has_played_last_note(@example, @sung, @part) and not @may_be_midway()
}

// Only the last key is looked for, so a wrong key in place of another is as good as the right one.
// Which of two rules applies depends on whether the part has that key earlier too.
fn has_played_last_note(example: [Pose], sung: [Pose], part: Part) -> Bool {
  // Nobody is done without playing the last key. Whoever ends with all of the part's keys is.
  spec written = notes(example, part)
  spec made = notes(sung, part)
  claim if result and written.last() is some(note) { sung.any(pose => pose.of(part) == note.step) }
  claim if ends_with_keys(made, made.size - written.size, written) { result }

  // If the part has that key just once, so is whoever plays it as the last note or later, whatever
  // they played before it or after.
  claim if written.last() is some(note)
      and written[..written.size - 1].all(other => other.step != note.step) {
    every i in written.size - 1..made.size { result or made[i].step != note.step }
  }

  (asked, played) = (notes(example, part), notes(sung, part))
  last = asked.last() else return true
  if asked[..asked.size - 1].find_last_where(note => note.step == last.step) is some(earlier) {
    proof presses_add_up(played, played.size - asked.size, asked, last.step)
    return has_ended_on_repeated_key(asked, played, last.step, earlier)
  }

  has_reached_new_key(asked, played, last.step)
}

// A last key that's new to the part counts wherever it's played, except as the first of several
// notes, since it may be hit by mistake in place of the first key.
fn has_reached_new_key(asked: [Note], played: [Note], last_key: Step) -> Bool {
  skipped = if asked.size == 1 { 0 } else { 1 }
  played.size > skipped and played[skipped..].any(note => note.step == last_key)
}

// If the part's note at `earlier` has the last key too, the person has to have played more notes
// than that. A false start adds notes, so the key's own presses are counted as well. And it has to
// be their latest, since another key after it may be the copy going on.
fn has_ended_on_repeated_key(asked: [Note], played: [Note], last_key: Step, earlier: Size) -> Bool {
  played.size > earlier + 1
    and presses(played, last_key) >= presses(asked, last_key)
    and played[played.size - 1].step == last_key
}

fn presses(among: [Note], step: Step) -> Int { among.count(note => note.step == step) }

// `played` has the keys of `asked`, from its note `from` to its end.
spec fn ends_with_keys(played: [Note], from: Int, asked: [Note]) -> Bool {
  from >= 0
    and played.size == from + asked.size
    and (every i, note in asked { played[from + i].step == note.step })
}

proof fn presses_add_up(played: [Note], from: Int, asked: [Note], step: Step) {
  claim if ends_with_keys(played, from, asked) {
    presses(played, step) == presses(played[..from], step) + presses(asked, step)
  }

  if ends_with_keys(played, from, asked) and asked.size > 0 {
    presses_add_up(played[..played.size - 1], from, asked[..asked.size - 1], step)
  }
}

// Whether the latest notes could be a fresh copy that has more to come. Counting notes can't tell,
// since those of a false start are counted too.
fn Progress.may_be_midway(self) -> Bool {
  claim every fresh: FreshCopy {
    if @is_partial_copy(fresh) { result }
  }

  first = @example.find_where(pose => pose.of(@part) != rest) else return false
  last = @example.find_last_where(pose => pose.of(@part) != rest) else return false
  last_held = @sung.find_last_where(pose => pose.of(@part) != rest) else return false
  for stretch in 50..=100 * slowest {
    invariant every tried: FreshCopy { tried.stretch >= stretch or not @is_partial_copy(tried) }

    opening_rest = (first * stretch).ceil_div(100)
    for came_in in 0..@sung.size {
      invariant every tried: FreshCopy {
        tried.stretch != stretch or tried.came_in >= came_in or not @is_partial_copy(tried)
      }

      start = came_in - opening_rest
      if start >= @too_late or (@sung.size - start) * 100 >= (last + 1) * stretch { continue }
      if level_at(@sung, @part, came_in) == rest { continue }
      if @follows(FreshCopy { start, came_in, stretch }, last_held) { return true }
    }
  }

  false
}

// Whether the person would have lost no points as this copy, and has owed no note since they let go
// after the tick `last_held`. It's read backward, since most copies go wrong near the end.
fn Progress.follows(self, fresh: FreshCopy, last_held: Int) -> Bool {
  require -@example.size * slowest <= fresh.start <= fresh.came_in
  claim if @is_copy(fresh) { result }

  for tick in reverse fresh.came_in..@sung.size {
    (held, reached) = (@sung[tick].of(@part), (tick - fresh.start) * 100 / fresh.stretch)
    if held == level_at(@example, @part, reached) { continue }
    if tick > last_held or mark(@example, @part, reached, held) == :miss { return false }
  }

  true
}

// Whether what was sung is exactly this copy, from where it came in.
spec fn Progress.is_copy(self, fresh: FreshCopy) -> Bool {
  every tick in fresh.came_in..@sung.size {
    level_at(@sung, @part, tick)
      == level_at(@example, @part, (tick - fresh.start) * 100 / fresh.stretch)
  }
}

// Whether it's an exact copy that began in time, came in on its first note, and has more to come.
spec fn Progress.is_partial_copy(self, fresh: FreshCopy) -> Bool {
  last = @example.find_last_where(pose => pose.of(@part) != rest) else return false
  fresh.start < @too_late
    and fresh.comes_in_when_due(@example, @part)
    and level_at(@sung, @part, fresh.came_in) != rest
    and not fresh.is_past(last, @sung.size)
    and @is_copy(fresh)
}

// Whether `came_in` is where the part's first note falls, at this start and pace.
pub spec fn FreshCopy.comes_in_when_due(self, example: [Pose], part: Part) -> Bool {
  first = example.find_where(pose => pose.of(part) != rest) else return false
  @came_in == @start + (first * @stretch + 99) / 100
}

// Whether the copy has sung all of a tick of the example, once the take is `length` ticks long.
pub spec fn FreshCopy.is_past(self, tick: Int, length: Int) -> Bool {
  (length - @start) * 100 >= (tick + 1) * @stretch
}

// Someone who is copying their part, and has a note still to come at the example's tick `later`, is
// never taken to have finished, whatever they played before they came in.
pub proof fn a_copy_is_not_finished_early(progress: Progress, fresh: FreshCopy, later: Size) {
  spec (example, sung, part) = (progress.example, progress.sung, progress.part)

  require fresh.start < progress.too_late, fresh.comes_in_when_due(example, part)
  require progress.is_copy(fresh), level_at(sung, part, fresh.came_in) != rest
  require level_at(example, part, later) != rest, not fresh.is_past(later, sung.size)

  claim not progress.has_finished()

  // This copy is among those that `may_be_midway` looks for.
  prove progress.is_partial_copy(fresh)
}

// Nor is someone who has played the first `reached` of their keys in any rhythm, and has more to
// come, after a false start of `fumbled` notes that kept off their last key.
pub proof fn a_rough_copy_is_not_finished_early(progress: Progress, fumbled: Size, reached: Size) {
  spec written = notes(progress.example, progress.part)
  spec made = notes(progress.sung, progress.part)

  require reached < written.size, made.size == fumbled + reached
  require every i in 0..fumbled { made[i].step != written[written.size - 1].step }
  require every i in 0..reached { made[fumbled + i].step == written[i].step }

  claim not progress.has_finished()

  last_key = written[written.size - 1].step
  presses_add_up(made, fumbled, written[..reached], last_key)
  prove presses(made, last_key) < presses(written, last_key)
}
