// One attempt at a card, as it's being sung.
import ./parts { Cast, Part, Pose, combine, rest, still }
import ./phrase { Phrase, level_at, pose_at }

// The recording starts this many ticks before the example does, to catch anyone who comes in early.
pub const run_up = 30

// A take that has lasted as long as the example ends after this many ticks with no key down.
const closing_silence = 40

// Playing for fewer ticks than this is taken for a slip of the finger, and not for the start.
const firm_hold = 10

// The slowest singing that's allowed for takes this many times as long as the example.
pub const slowest = 2

// The cast is fixed when a take starts, so nobody can take over a seat that the page has played.
pub type Take { pub readonly example: Phrase, pub readonly cast: Cast, pub readonly sung: Phrase }
  // No key can change a part that the page plays.
  claim every tick, pose in @sung {
    every part: Part {
      @cast.of(part) == :person or pose.of(part) == pose_at(@example, tick - run_up).of(part)
    }
  }

pub fn Take.new(example: Phrase, cast: Cast) -> Take {
  claim result.example == example and result.cast == cast and result.sung.is_empty()

  Take { example, cast, sung: [] }
}

// What the singer does next, if the people's keys are as in `people`.
pub fn Take.next_pose(self, people: Pose) -> Pose {
  claim every part: Part {
    result.of(part) == match @cast.of(part) {
      :person => people.of(part)
      :page => pose_at(@example, @sung.size - run_up).of(part)
    }
  }

  combine(@cast, people, pose_at(@example, @sung.size - run_up))
}

// Records the ticks before `tick` that are missing, during which the keys haven't changed.
pub fn Take.record_until(edit self, tick: Int, people: Pose) {
  claim @sung.size >= tick or @is_over()
  claim @sung.size <= max(tick, old @sung.size)
  claim if (old self).is_over() { @sung == old @sung }
  claim @cast == old @cast and @example == old @example
  claim @sung.size >= old @sung.size and @sung[..old @sung.size] == old @sung
  claim every pose in @sung[old @sung.size..] {
    every part: Part { @cast.of(part) == :page or pose.of(part) == people.of(part) }
  }

  while @sung.size < tick and not @is_over() { @sung.push(@next_pose(people)) }
}

// Both waits are counted from when the people came in, since a late start is forgiven. The upper
// limit ends a take even if a key is never let go.
pub fn Take.is_over(self) -> Bool {
  // No take is shorter than its example, and none goes on forever.
  claim if result { @sung.size >= run_up + @example.size }
  claim if @sung.size >= run_up + 4 * @example.size + 62 { result }

  // Nobody is cut off, or denied 0.8 seconds of rest, within the time that half speed takes.
  claim if result and @sung.size < run_up + 2 * @example.size + 40 {
    every tick in @sung.size - 40..@sung.size { pose_at(@sung, tick) == still }
  }

  since_start = @sung.size - run_up - @late_start()
  if since_start < @least_length() { return false }
  if since_start >= @example.size * slowest + closing_silence { return true }
  @sung[max(0, @sung.size - closing_silence)..].all(pose => pose == still)
}

// A pause in the example mustn't be mistaken for the end, however slowly it's sung.
fn Take.least_length(self) -> Int {
  last_pause = @example.find_last_where(pose => pose == still) else 0
  max(@example.size, (last_pause + 1) * slowest) + closing_silence / 2
}

// How many ticks late the people came in. It's capped at the time that a silent take waits, so
// that tapping can't put the end off forever.
fn Take.late_start(self) -> Int {
  due = entrance(@example, @cast, 0) else return 0
  made = entrance(@sung, @cast, run_up) else return 0
  (made - run_up - due).clamp(0, @least_length())
}

// The first tick, from `earliest` on, at which the people start to play and keep it up.
fn entrance(phrase: [Pose], cast: Cast, earliest: Size) -> Int? {
  claim if result is some(tick) { tick >= earliest and is_kept_up(phrase, cast, tick) }
  claim every tick in earliest..(result else phrase.size) { not is_kept_up(phrase, cast, tick) }

  for tick in earliest..phrase.size {
    if is_kept_up(phrase, cast, tick) { return tick }
  }

  none
}

fn is_kept_up(phrase: [Pose], cast: Cast, from: Int) -> Bool {
  for tick in from..from + firm_hold {
    if combine(cast, pose_at(phrase, tick), still) == still { return false }
  }

  true
}

// Three people who copy the example are heard to its end, at any pace from half speed to double,
// as long as they start before the example would have ended. `start` is a tick of the take.
pub proof fn a_copy_is_never_cut_short(attempt: Take, start: Size, stretch: Int) {
  require every part: Part { attempt.cast.of(part) == :person }
  require start < run_up + attempt.example.size + 20, 50 <= stretch <= 200

  // The example opens with 0.4 seconds of singing, as every card does.
  require every tick in 0..20 { pose_at(attempt.example, tick) != still }
  require every tick, pose in attempt.sung {
    pose == pose_at(attempt.example, ((tick - start) * 100).floor_div(stretch))
  }

  claim if attempt.is_over() {
    (attempt.sung.size - start) * 100 >= attempt.example.size * stretch
  }

  (example, sung, cast) = (attempt.example, attempt.sung, attempt.cast)
  prove is_kept_up(example, cast, 0)
  prove entrance(example, cast, 0) == 0
  prove every tick in 0..min(start, sung.size) { sung[tick] == still }
  prove every tick in start..min(start + 10, sung.size) { sung[tick] != still }
  if sung.size >= start + 10 {
    prove is_kept_up(sung, cast, start)
    prove attempt.late_start() >= start - run_up
  }
}

// Anyone who copies their part is heard to its last note, at any pace from half speed to double,
// whatever they did before `start` and whatever the other seats do. `start` and `came_in` are ticks
// of the take, and `last` is a tick of the example.
pub proof fn a_part_is_never_cut_short(
  attempt: Take,
  part: Part,
  start: Size,
  came_in: Size,
  last: Size,
  stretch: Int,
) {
  spec (example, sung) = (attempt.example, attempt.sung)

  require 50 <= stretch <= 200
  require every tick in start..sung.size {
    sung[tick].of(part) == level_at(example, part, (tick - start) * 100 / stretch)
  }

  // They come in by 0.4 seconds after the example would have ended.
  require start <= came_in < run_up + example.size + 20, level_at(sung, part, came_in) != rest
  require level_at(example, part, last) != rest

  // No note lasts just one tick, which double speed could skip.
  require every tick, pose in example {
    pose.of(part) == rest
      or level_at(example, part, tick - 1) != rest
      or level_at(example, part, tick + 1) != rest
  }

  claim if attempt.is_over() { (sung.size - start) * 100 >= (last + 1) * stretch }
}
