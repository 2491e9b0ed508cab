// Where things go on the sheet. Every result is a percentage of a ribbon's width or height.
import ../rules/alignment { Alignment }
import ../rules/parts { Pose, Step, still }
import ../rules/phrase { Note }
import ../rules/take { run_up }

// This many ticks of room are left after the last note.
const margin = 14.0

// `first` and `last` are the ticks of the example that are at the sheet's edges. `lining` runs from
// 0, where a take is drawn as it was sung, to 1, where it's drawn by `alignment`.
pub type Timeline { first: F64, last: F64, alignment: Alignment, lining: F64 }

// The sheet grows to hold all that was sung.
pub fn Timeline.new(example: [Pose], sung: [Pose], alignment: Alignment, lining: F64) -> Timeline {
  var timeline = Timeline {
    first: F64(-run_up),
    last: F64(example.size) + margin,
    alignment,
    lining,
  }

  if sung.find_where(pose => pose != still) is some(tick) {
    timeline.first = min(timeline.first, timeline.place(tick))
  }

  if sung.find_last_where(pose => pose != still) is some(tick) {
    timeline.last = max(timeline.last, timeline.place(tick + 1) + margin)
  }

  timeline
}

fn Timeline.place(self, tick: Int) -> F64 {
  as_sung = F64(tick - run_up)
  lined_up = F64(@alignment.place(tick)) / 100.0
  eased = @lining * @lining * (3.0 - 2.0 * @lining)
  as_sung + (lined_up - as_sung) * eased
}

pub fn Timeline.example_x(self, tick: F64) -> F64 {
  (100.0 * (tick - @first) / (@last - @first)).round_to(2)
}

pub fn Timeline.take_x(self, tick: Int) -> F64 { @example_x(@place(tick)) }

// The middle of a key's lane. The third key's is on top.
pub fn lane_y(step: Step) -> Int { 116 - 33 * step }

// The SVG path of a part's ribbon. It curves between notes that touch, and breaks at a rest.
pub fn Timeline.path(self, notes: [Note]) -> Text {
  var pieces = List<Text>()
  for i, note in notes {
    (left, right, y) = (@take_x(note.from), @take_x(note.to), lane_y(note.step))
    bend = min(1.2, (right - left) / 2.0)
    if i > 0 and notes[i - 1].to == note.from {
      pieces.push("C {left} {lane_y(notes[i - 1].step)} {left} {y} {(left + bend).round_to(2)} {y}")
    } else {
      pieces.push("M {left} {y}")
    }

    is_joined = notes.get(i + 1)?.from == note.to
    pieces.push("H {if is_joined { (right - bend).round_to(2) } else { right }}")
  }

  pieces.join(" ")
}
