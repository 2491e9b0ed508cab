// Whether a person has plainly finished their part of a take.
import ./parts { Part, Pose }
import ./phrase { notes }

// Notes are counted and not compared, so a wrong key on the way is as good as the right one.
pub fn has_played_last_note(example: [Pose], sung: [Pose], part: Part) -> Bool {
  (asked, played) = (notes(example, part), notes(sung, part))
  last = asked.last() else return true

  // The last key may also come earlier in the part, or be hit by mistake near its start.
  earlier = asked[..asked.size - 1].find_last_where(note => note.step == last.step)
  needed = max(asked.size / 2, if earlier is some(index) { index + 1 } else { 0 })
  played.size > needed and played[needed..].any(note => note.step == last.step)
}
