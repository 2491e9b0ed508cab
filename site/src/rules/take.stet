// One attempt at a card, as it's being sung.
import ./parts { Cast, Part, Pose, combine, still }
import ./phrase { Phrase, pose_at }

// The recording starts this many ticks before the example does, to catch anyone who comes in early.
pub const run_up = 30

// A take that has lasted as long as the example ends after this many ticks with no key down.
const closing_silence = 40

// Playing for fewer ticks than this is taken for a slip of the finger, and not for the start.
const firm_hold = 10

// The slowest singing that's allowed for takes this many times as long as the example.
pub const slowest = 2

// The cast is fixed when a take starts, so nobody can take over a seat that the page has played.
pub type Take { pub readonly example: Phrase, pub readonly cast: Cast, pub readonly sung: Phrase }
  // No key can change a part that the page plays.
  claim every tick, pose in @sung {
    every part: Part {
      @cast.of(part) == :person or pose.of(part) == pose_at(@example, tick - run_up).of(part)
    }
  }

pub fn Take.new(example: Phrase, cast: Cast) -> Take { Take { example, cast, sung: [] } }

// What the singer does next, if the people's keys are as in `people`.
pub fn Take.next_pose(self, people: Pose) -> Pose {
  combine(@cast, people, pose_at(@example, @sung.size - run_up))
}

// Records the ticks before `tick` that are missing, during which the keys haven't changed.
pub fn Take.record_until(edit self, tick: Int, people: Pose) {
  claim @sung.size >= tick or @is_over()
  claim @cast == old @cast and @example == old @example
  claim @sung.size >= old @sung.size and @sung[..old @sung.size] == old @sung
  claim every pose in @sung[old @sung.size..] {
    every part: Part { @cast.of(part) == :page or pose.of(part) == people.of(part) }
  }

  while @sung.size < tick and not @is_over() { @sung.push(@next_pose(people)) }
}

// Both waits are counted from when the people came in, since a late start is forgiven. The upper
// limit ends a take even if a key is never let go.
pub fn Take.is_over(self) -> Bool {
  since_start = @sung.size - run_up - @late_start()
  if since_start < @least_length() { return false }
  if since_start >= @example.size * slowest + closing_silence { return true }
  @sung[max(0, @sung.size - closing_silence)..].all(pose => pose == still)
}

// A pause in the example mustn't be mistaken for the end, however slowly it's sung.
fn Take.least_length(self) -> Int {
  last_pause = @example.find_last_where(pose => pose == still) else 0
  max(@example.size, (last_pause + 1) * slowest) + closing_silence / 2
}

// How many ticks late the people came in. It's capped at the time that a silent take waits, so
// that tapping can't put the end off forever.
fn Take.late_start(self) -> Int {
  due = entrance(@example, @cast, 0) else return 0
  made = entrance(@sung, @cast, run_up) else return 0
  (made - run_up - due).clamp(0, @least_length())
}

// The first tick, from `earliest` on, at which the people start to play and keep it up.
fn entrance(phrase: [Pose], cast: Cast, earliest: Size) -> Int? {
  for tick in earliest..=phrase.size - firm_hold {
    if phrase[tick..tick + firm_hold].all(pose => combine(cast, pose, still) != still) {
      return tick
    }
  }

  none
}
