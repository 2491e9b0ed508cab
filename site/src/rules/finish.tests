import ./helpers { phrase_of }
import ./parts { Step }
import ./phrase { Phrase }

// Breath plays each key for 0.4 seconds, and rests for a second after it.
fn breaths(keys: [Step]) -> Phrase {
  phrase_of(List.filled_by(keys.size, i => (Part.breath, keys[i], i * 1400, i * 1400 + 400)))
}

fn gets_to_the_end(asked: [Step], played: [Step]) -> Bool {
  has_played_last_note(breaths(asked), breaths(played), :breath)
}

test "the last note counts after a wrong, extra or missing one, and before a stray one" {
  played: List<Step> = each([1, 2, 3], [1, 1, 3], [2, 1, 1, 2, 3], [1, 3], [1, 2, 3, 2])
  expect gets_to_the_end([1, 2, 3], played)
}

test "no number of other keys is taken for the last one" {
  played: List<Step> = each([], [1, 2], [1, 2, 2], [1, 2, 1, 2, 1, 2])
  expect not gets_to_the_end([1, 2, 3], played)
}

test "the last key doesn't count in the first half of a part" {
  expect gets_to_the_end([3], [3])
  expect not gets_to_the_end([1, 3], [3]) and not gets_to_the_end([1, 3], [3, 1])
  expect not gets_to_the_end([1, 2, 1, 3], [1, 3]) and gets_to_the_end([1, 2, 1, 3], [1, 2, 3])
}

test "the last key doesn't count where the part has it earlier" {
  expect not gets_to_the_end([2, 2, 2], [2, 2]) and not gets_to_the_end([1, 2, 2], [3, 2])
  expect gets_to_the_end([2, 2, 2], [2, 2, 2]) and gets_to_the_end([2, 2, 2], [2, 1, 2])
}
