// One attempt at a card, as it's being sung.
import ./allowances { run_up, slowest }
import ./finish { FreshCopy, Progress, a_copy_is_not_finished_early }
import ./parts { Cast, Part, Pose, combine, rest, still, trio }
import ./phrase { Phrase, level_at, pose_at }

// Once everyone has finished, a take ends after this many ticks with no key down.
const shorter_wait = 40

// People get this many ticks more than they should need, to come in or to come back from a rest.
const leeway = 20

// The cast is fixed when a take starts, so nobody can take over a seat that the page has played.
pub type Take { pub readonly example: Phrase, pub readonly cast: Cast, pub readonly sung: Phrase }
  // No key can change a part that the page plays.
  claim every tick, pose in @sung {
    every part: Part {
      @cast.of(part) == :person or pose.of(part) == pose_at(@example, tick - run_up).of(part)
    }
  }

pub fn Take.new(example: Phrase, cast: Cast) -> Take {
  claim result.example == example and result.cast == cast and result.sung.is_empty()

  Take { example, cast, sung: [] }
}

// What the singer does next, if the people's keys are as in `people`.
pub fn Take.next_pose(self, people: Pose) -> Pose {
  claim every part: Part {
    result.of(part) == match @cast.of(part) {
      :person => people.of(part)
      :page => pose_at(@example, @sung.size - run_up).of(part)
    }
  }

  combine(@cast, people, pose_at(@example, @sung.size - run_up))
}

// Records the ticks before `tick` that are missing, during which the keys haven't changed.
pub fn Take.record_until(edit self, tick: Int, people: Pose) {
  claim @sung.size >= tick or @is_over()
  claim @sung.size <= max(tick, old @sung.size)
  claim if (old self).is_over() { @sung == old @sung }
  claim @cast == old @cast and @example == old @example
  claim @sung.size >= old @sung.size and @sung[..old @sung.size] == old @sung
  claim every pose in @sung[old @sung.size..] {
    every part: Part { @cast.of(part) == :page or pose.of(part) == people.of(part) }
  }

  while @sung.size < tick and not @is_over() { @sung.push(@next_pose(people)) }
}

// A take ends after a silence, which is the shorter wait if everyone has finished, and else the
// longer one. Its lower and upper limits are counted from its own start, and not from anyone's
// first key, since a false start looks just like a real one.
pub fn Take.is_over(self) -> Bool {
  // No take goes on forever, even if a key is never let go.
  claim if @sung.size >= run_up + 3 * @example.size + 60 { result }

  // Until then nobody is cut off, or denied 0.8 seconds of rest.
  claim if result and @sung.size < run_up + 3 * @example.size + 60 {
    every tick in @sung.size - 40..@sung.size { pose_at(@sung, tick) == still }
  }

  // Nothing ends it before people have had their time to come in, or puts it off past the longer
  // wait. Only people who have all finished can make it end before that.
  spec has_waited = @sung.size >= run_up + @example.size + 20
  spec is_long_silent = every tick in @sung.size - longer_wait(@example)..@sung.size {
    pose_at(@sung, tick) == still
  }

  spec have_all_finished = every part: Part {
    @cast.of(part) == :page
      or Progress {
        example: @example,
        sung: @sung,
        part,
        too_late: run_up + @example.size + 20,
      }.has_finished()
  }

  claim if result { has_waited }
  claim if has_waited and is_long_silent { result }
  claim if result and @sung.size < run_up + 3 * @example.size + 60 {
    is_long_silent or have_all_finished
  }

  // Once they have, it ends 0.8 seconds after the last key, or as soon after that as it may.
  spec is_silent = every tick in @sung.size - 40..@sung.size { pose_at(@sung, tick) == still }
  spec is_first_chance =
    pose_at(@sung, @sung.size - 41) != still or @sung.size == run_up + @example.size + 20
  claim if has_waited and have_all_finished and is_silent and is_first_chance { result }

  // This is the first tick at which it's too late to come in.
  too_late = run_up + @example.size + leeway
  if @sung.size < too_late { return false }
  if @sung.size >= too_late + @example.size * slowest + shorter_wait { return true }
  if @is_silent_for(longer_wait(@example)) { return true }

  // This is asked just once in each silence. Whoever may be resting then gets the whole wait, in
  // case they rest for longer than their pace suggests.
  is_time_to_ask = @is_silent_for(shorter_wait)
    and (@sung.size == too_late or not @is_silent_for(shorter_wait + 1))
  is_time_to_ask
    and Part.all.all(part => @cast.of(part) == :page or @progress(part, too_late).has_finished())
}

fn Take.progress(self, part: Part, too_late: Int) -> Progress {
  Progress { example: @example, sung: @sung, part, too_late }
}

fn Take.is_silent_for(self, ticks: Int) -> Bool {
  @sung[max(0, @sung.size - ticks)..].all(pose => pose == still)
}

// How many ticks of silence end a take that someone hasn't finished. A rest mustn't be mistaken for
// the end, however slowly it's sung, and even by one player alone.
fn longer_wait(example: [Pose]) -> Int {
  rests = trio(part => longest_rest(example, part))
  max(shorter_wait, max(rests.breath, max(rests.pitch, rests.mouth)) * slowest + leeway)
}

// The most ticks that a part waits between two of its notes.
fn longest_rest(phrase: [Pose], part: Part) -> Int {
  claim 0 <= result <= phrase.size
  claim every tick in 0..phrase.size {
    if plays(phrase, part, 0, tick + 1) and plays(phrase, part, tick + 1, phrase.size) {
      plays(phrase, part, tick + 1, tick + 2 + result)
    }
  }

  var longest = 0, last_held: Int? = none
  for tick, pose in phrase {
    invariant if last_held is some(held) {
      0 <= held < tick and phrase[held].of(part) != rest and not plays(phrase, part, held + 1, tick)
    } else {
      not plays(phrase, part, 0, tick)
    }

    if pose.of(part) == rest { continue }
    if last_held is some(held) { longest = max(longest, tick - held - 1) }
    last_held = tick
  }

  longest
}

// Whether the part holds a key at some tick from `from` until just before `to`.
spec fn plays(phrase: [Pose], part: Part, from: Int, to: Int) -> Bool {
  any tick, pose in phrase { from <= tick < to and pose.of(part) != rest }
}

// Anyone who copies their part is heard to its last note, at any pace from half speed to double,
// whatever they did before its first note and whatever the other seats do. `last` is any tick of
// the example at which the part has a note.
pub proof fn a_part_is_never_cut_short(attempt: Take, part: Part, fresh: FreshCopy, last: Size) {
  spec (example, sung) = (attempt.example, attempt.sung)
  spec (start, came_in, stretch) = (fresh.start, fresh.came_in, fresh.stretch)

  require attempt.cast.of(part) == :person
  require fresh.comes_in_when_due(example, part)
  require level_at(example, part, last) != rest

  // They come in by 0.4 seconds after the example would have ended, and are exact from then on.
  require came_in < run_up + example.size + 20
  require every tick in came_in..sung.size {
    sung[tick].of(part) == level_at(example, part, (tick - start) * 100 / stretch)
  }

  // No note lasts just one tick, which double speed could skip.
  require every tick, pose in example {
    pose.of(part) == rest
      or level_at(example, part, tick - 1) != rest
      or level_at(example, part, tick + 1) != rest
  }

  claim if attempt.is_over() { fresh.is_past(last, sung.size) }

  if attempt.is_over() and not fresh.is_past(last, sung.size) {
    // A fast copy may skip the first tick of its first note, but not the second.
    prove level_at(sung, part, came_in) != rest

    // They haven't finished, so the take can only have ended after the longer wait.
    a_copy_is_not_finished_early(attempt.progress(part, run_up + example.size + 20), fresh, last)

    // The example has a note soon after that silence began.
    silent_from = sung.size - longer_wait(example)
    prove came_in < silent_from
    reached = (silent_from - start) * 100 / stretch
    prove plays(example, part, 0, reached + 1) and plays(example, part, reached + 1, example.size)
    longest = longest_rest(example, part)

    // But a note there would have been sung during the silence, so there can't be one.
    prove every note in reached + 1..min(reached + 2 + longest, example.size) {
      example[note].of(part) == rest
    } by {
      at = start + (note * stretch + 99) / 100
      prove silent_from < at < sung.size - 1

      // A fast copy may skip this tick of the note, but then it has one of its neighbors.
      (before, here) = ((at - 1 - start) * 100 / stretch, (at - start) * 100 / stretch)
      prove here == note or before == note - 1
      prove sung[at].of(part) == rest and sung[at - 1].of(part) == rest
    }
  }
}
