import ./helpers { phrase_of }
import ./parts { Step, still }
import ./phrase { Phrase }

// Breath plays each key for 0.4 seconds, and rests for a second after it.
fn breaths(keys: [Step]) -> Phrase {
  phrase_of(List.filled_by(keys.size, i => (Part.breath, keys[i], i * 1400, i * 1400 + 400)))
}

fn gets_to_the_end(asked: [Step], played: [Step]) -> Bool {
  has_played_last_note(breaths(asked), breaths(played), :breath)
}

test "the last note counts after a wrong, extra or missing one, and before a stray one" {
  played: List<Step> = each([1, 2, 3], [1, 1, 3], [2, 1, 1, 2, 3], [1, 3], [1, 2, 3, 2])
  expect gets_to_the_end([1, 2, 3], played)
}

test "no number of other keys is taken for the last one" {
  played: List<Step> = each([], [1, 2], [1, 2, 2], [1, 2, 1, 2, 1, 2])
  expect not gets_to_the_end([1, 2, 3], played)
}

test "the last key doesn't count as a first note, unless the part has no other" {
  expect gets_to_the_end([3], [3])
  expect not gets_to_the_end([1, 3], [3]) and not gets_to_the_end([1, 3], [3, 1])
}

test "someone who stays on one key through three notes still gets to the end" {
  expect gets_to_the_end([1, 2, 1, 3], [1, 3])
}

test "the last key doesn't count where the part has it earlier" {
  expect not gets_to_the_end([2, 2, 2], [2, 2]) and not gets_to_the_end([1, 2, 2], [3, 2])
  expect not gets_to_the_end([1, 2, 2], [2, 2])
  expect gets_to_the_end([2, 2, 2], [2, 2, 2]) and gets_to_the_end([2, 1, 2], [2, 3, 2])
}

test "a last key that comes earlier too has to be played as often, and has to be the latest" {
  expect not gets_to_the_end([2, 2, 2], [2, 1, 2]) and not gets_to_the_end([2, 2], [1, 2])
  expect not gets_to_the_end([2, 3, 2], [2, 2, 3]) and gets_to_the_end([2, 3, 2], [2, 2, 3, 2])
}

// Breath plays `played` and then rests for 0.8 seconds. It has until 5 seconds to come in.
fn is_done(asked: [(Step, Int, Int)], played: [(Step, Int, Int)]) -> Bool {
  example = phrase_of(asked.map(((step, from, to)) => (Part.breath, step, from, to)))
  sung = phrase_of(played.map(((step, from, to)) => (Part.breath, step, from, to)))
  then_silent = sung + List.filled(40, still)
  Progress { example, sung: then_silent, part: :breath, too_late: 250 }.has_finished()
}

const twice: List<(Step, Int, Int)> = [(2, 0, 600), (2, 4000, 4600)]

test "a last note that's like the first could be a fresh start" {
  expect not is_done(twice, twice)
  expect not is_done(twice, [(2, 0, 100), (2, 2000, 2300)])
}

test "it couldn't if it's too late, too short, or followed by too long a rest" {
  expect not is_done(twice, [(2, 0, 600), (2, 4980, 5580)])
  expect is_done(twice, [(2, 0, 600), (2, 5000, 5600)])
  expect is_done(twice, [(2, 0, 600), (2, 4000, 4280)])

  // At the last note's pace, the first rest would last 0.6 seconds.
  brisk: List<(Step, Int, Int)> = [(2, 0, 600), (2, 1200, 1800)]
  expect is_done(brisk, brisk)
}

test "a fresh start of several notes needn't be exact, but has to have the part's rhythm" {
  asked: List<(Step, Int, Int)> = [(2, 0, 400), (2, 800, 1200), (2, 4000, 4400)]
  expect not is_done(asked, [(2, 0, 100), (2, 2000, 2360), (2, 2840, 3200)])
  expect is_done(asked, asked)
}

test "someone who has played it all and begun again hasn't finished" {
  asked: List<(Step, Int, Int)> = [(1, 0, 600), (3, 4000, 5000)]
  hurried: List<(Step, Int, Int)> = [(1, 0, 300), (3, 2000, 2500)]
  expect is_done(asked, hurried) and not is_done(asked, hurried + [(1, 3000, 3600)])
}
