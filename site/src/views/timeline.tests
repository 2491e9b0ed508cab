import ../rules/parts { Trio }

const blowing: Pose = Trio { breath: 1, pitch: 0, mouth: 0 }
const example = List.filled(56, blowing)

test "a take slides from where it was sung to where it's lined up" {
  late = Alignment { start: 40, stretch: 100 }
  (lining, x) = each((0.0, 40.0), (0.5, 35.0), (1.0, 30.0))
  expect Timeline(example, [], late, lining).take_x(40) == x
}

test "all that was sung is on the sheet, however it's lined up" (
  start: u8,
  size: u8,
  is_fast: Bool,
) {
  sung = List.filled(Int(size) + 1, blowing)
  alignment = Alignment { start, stretch: if is_fast { 50 } else { 200 } }
  timeline = Timeline(example, sung, alignment, 1.0)
  expect 0.0 <= timeline.take_x(0) < timeline.take_x(sung.size) <= 100.0
}
