// Whether a person has plainly finished their part of a take.
import ./accuracy { mark }
import ./parts { Part, Pose, rest }
import ./phrase { level_at, notes }
import ./take { slowest }

// `latest_start` is the first tick of the take at which it's too late to come in.
pub fn has_finished(example: [Pose], sung: [Pose], part: Part, latest_start: Int) -> Bool {
  has_played_last_note(example, sung, part) and not may_be_midway(example, sung, part, latest_start)
}

// Notes are counted and not compared, so a wrong key on the way is as good as the right one.
fn has_played_last_note(example: [Pose], sung: [Pose], part: Part) -> Bool {
  (asked, played) = (notes(example, part), notes(sung, part))
  last = asked.last() else return true

  // The last key may also come earlier in the part, or be hit by mistake in place of the first.
  earlier = asked[..asked.size - 1].find_last_where(note => note.step == last.step)
  needed = if asked.size == 1 { 0 } else { (earlier else 0) + 1 }
  played.size > needed and played[needed..].any(note => note.step == last.step)
}

// Whether the latest notes could be a copy that has more to come. Counting notes can't tell, since
// those of a false start are counted too.
fn may_be_midway(example: [Pose], sung: [Pose], part: Part, latest_start: Int) -> Bool {
  first = example.find_where(pose => pose.of(part) != rest) else return false
  last = example.find_last_where(pose => pose.of(part) != rest) else return false
  last_held = sung.find_last_where(pose => pose.of(part) != rest) else return false
  for stretch in 50..=100 * slowest {
    for start in 0..latest_start {
      came_in = start + (first * stretch).ceil_div(100)
      if came_in >= latest_start or level_at(sung, part, came_in) == rest { continue }
      if (sung.size - start) * 100 >= (last + 1) * stretch { continue }
      if follows(example, sung, part, start, stretch, last_held) { return true }
    }
  }

  false
}

// Whether the part has lost no points since `start`, at this pace, and has owed no note since it
// let go. It's read backward, since most starts and paces go wrong near the end.
fn follows(
  example: [Pose],
  sung: [Pose],
  part: Part,
  start: Int,
  stretch: Int,
  last_held: Int,
) -> Bool {
  for tick in reverse start..sung.size {
    (held, reached) = (sung[tick].of(part), (tick - start) * 100 / stretch)
    if held == level_at(example, part, reached) { continue }
    if tick > last_held or mark(example, part, reached, held) == :miss { return false }
  }

  true
}
