// Where things go on the sheet. Every result is a percentage of a ribbon's width or height.
import ../rules/parts { Step }
import ../rules/take { run_up }

// This many ticks of room are left after the example.
const margin = 14

// The ticks of the example that are at the sheet's two edges.
pub type Timeline { first: F64, last: F64 }

pub fn Timeline.new(example_size: Int) -> Timeline {
  Timeline { first: F64(-run_up), last: F64(example_size + margin) }
}

pub fn Timeline.example_x(self, tick: F64) -> F64 {
  (100.0 * (tick - @first) / (@last - @first)).round_to(2)
}

// The middle of a key's lane. The third key's is on top.
pub fn lane_y(step: Step) -> Int { 116 - 33 * step }
