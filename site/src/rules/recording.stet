// The singing for a new card, as it's being recorded. Like a take, it starts with a run-up.
import ./allowances { run_up }
import ./draft { Draft, longest_draft, tidy }
import ./parts { Cast, Part, Pose, accompany, rest, still, trio }
import ./phrase { Phrase, has_note, level_at, sounding }

// A recording ends after this many ticks with no key down.
const closing_silence = 60

// But it goes on for at least this many after the count.
const least_ticks = 150

// `earlier` is the draft that this is to replace, if there is one.
pub type Recording { earlier: Draft?, cast: Cast, pub readonly sung: Phrase }
  // Nothing is recorded more than 6 seconds after a key was down.
  claim every tick, pose in @sung { pose == still or @sung.size <= tick + 300 }

pub fn Recording.new(earlier: Draft?, cast: Cast) -> Recording {
  Recording { earlier, cast, sung: [] }
}

// What the singer does next, if the people's keys are as in `people`.
pub fn Recording.next_pose(self, people: Pose) -> Pose {
  // A person's part is theirs alone. The page sings its part of the draft from the count, whatever
  // keys are held, or else joins in.
  claim every part: Part {
    result.of(part)
      == if @cast.of(part) == :person {
        people.of(part)
      } else if @earlier is some(draft) and draft.phrase.any(pose => pose.of(part) != rest) {
        level_at(draft.phrase, part, @sung.size - run_up)
      } else {
        accompany(@cast, people).of(part)
      }
  }

  trio(
    part => if @cast.of(part) == :page
        and @earlier is some(draft)
        and has_note(draft.phrase, part) {
      level_at(draft.phrase, part, @sung.size - run_up)
    } else {
      accompany(@cast, people).of(part)
    }
  )
}

// Records the ticks before `tick` that are missing, during which the keys haven't changed.
pub fn Recording.record_until(edit self, tick: Int, people: Pose) {
  claim @sung.size >= tick or @is_over()
  claim @sung.size <= max(tick, old @sung.size)
  claim if (old self).is_over() { @sung == old @sung }
  claim @sung.size >= old @sung.size and @sung[..old @sung.size] == old @sung
  claim every pose in @sung[old @sung.size..] {
    every part: Part { @cast.of(part) == :page or pose.of(part) == people.of(part) }
  }

  while @sung.size < tick and not @is_over() { @sung.push(@next_pose(people)) }
}

// How many ticks after the count it's to go on for, however quiet it is.
pub fn Recording.least_length(self) -> Int { max(least_ticks, @earlier?.phrase.size else 0) }

pub fn Recording.is_over(self) -> Bool {
  spec is_out_of_time = any tick, pose in @sung { pose != still and @sung.size >= tick + 300 }
  spec has_waited =
    @sung.size >= run_up + 150 and @sung.size >= run_up + (@earlier?.phrase.size else 0)
  spec is_quiet = every tick, pose in @sung { tick < @sung.size - 60 or pose == still }
  claim result == (is_out_of_time or (has_waited and is_quiet))

  if sounding(@sung) is some(span) and @sung.size - span.from >= longest_draft { return true }

  @sung.size >= run_up + @least_length()
    and @sung[@sung.size - closing_silence..].all(pose => pose == still)
}

pub fn Recording.draft(self) -> Draft {
  claim result.phrase.size * 20 <= 6000

  tidy(@sung)
}
