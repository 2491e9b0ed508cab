import ../rules/allowances { Stretch }
import ../rules/parts { Trio }

const blowing: Pose = Trio { breath: 1, pitch: 0, mouth: 0 }
const length = 56

test "a take slides from where it was sung to where it's lined up" {
  late = Alignment { start: 40, stretch: 100 }
  (lining, x) = each((0.0, 40.0), (0.5, 35.0), (1.0, 30.0))
  expect Timeline(length, [], late, lining).take_x(40) == x
}

test "all that was sung is on the sheet, however it's lined up" (
  start: u8,
  size: u8,
  is_fast: Bool,
) {
  sung = List.filled(Int(size) + 1, blowing)
  alignment = Alignment { start, stretch: if is_fast { 50 } else { 200 } }
  timeline = Timeline(length, sung, alignment, 1.0)
  expect 0.0 <= timeline.take_x(0) < timeline.take_x(sung.size) <= 100.0
}

// Each x of a path, in the order that the pen reaches it.
fn xs_of(path: Str) -> List<F64> {
  var xs = List<F64>(), is_x = true
  for word in path.words() {
    if word.to_float() is some(number) {
      if is_x { xs.push(number) }
      is_x = not is_x
    } else {
      is_x = true
    }
  }

  xs
}

expect xs_of("M 1 50 H 2.5 C 3 50 3 83 4 83 H 5") == [1.0, 2.5, 3.0, 3.0, 4.0, 5.0]

test "a ribbon's path runs left to right within the sheet, all through the slide" (
  sung: List<Pose>,
  part: Part,
  start: u8,
  stretch: Stretch,
  slid: u8,
) {
  timeline = Timeline(length, sung, Alignment { start, stretch }, F64(slid) / 255.0)
  xs = xs_of(timeline.path(sung, part))
  expect xs.size >= 2 * notes(sung, part).size
  for i, x in xs { expect (xs.get(i - 1) else 0.0) <= x <= 100.0 }
}
