// Ways for the tests to write phrases, cards and takes, and to read them back.
import random
import ./allowances { run_up }
import ./cards { Card }
import ./draft { tidy }
import ./parts { Cast, Level, Part, Player, Pose, Step, Trio, still, trio }
import ./phrase { Phrase, level_at, pose_at }
import ./take { Take }
import ./verdict { Verdict }

pub const sigh = Card.sigh.example(:natural)
pub const sneeze = Card.sneeze.example(:natural)

// All three hold a key for 0.6 seconds, and the same one again after a rest of 3.4.
pub const same_note_twice = phrase_of(in_unison(0, 600) + in_unison(4000, 4600))

pub const everything: Pose = Trio { breath: 3, pitch: 3, mouth: 3 }

pub const three_people: Cast = Trio { breath: :person, pitch: :person, mouth: :person }
pub const on_time: Trio<Int> = Trio { breath: 0, pitch: 0, mouth: 0 }

// One person has this seat, and the page has the other two.
pub fn alone(part: Part) -> Cast {
  trio(seat => if seat == part { Player.person } else { Player.page })
}

// Sings `phrase` from the start of the run-up, and then lets go until the take is over.
pub fn sing(example: Phrase, phrase: Phrase, cast: Cast = three_people) -> Take {
  var attempt = Take(example, cast)
  while not attempt.is_over() {
    attempt.record_until(attempt.sung.size + 1, pose_at(phrase, attempt.sung.size))
  }

  attempt
}

// Waits out the run-up, and copies `example` so that it takes `stretch` percent as long, with each
// part late by some ticks.
pub fn imitate(example: Phrase, late: Trio<Int> = on_time, stretch: Int = 100) -> Phrase {
  List.filled_by(
    run_up + example.size * 4,
    tick => trio(
      part => level_at(example, part, ((tick - run_up - late.of(part)) * 100).floor_div(stretch))
    ),
  )
}

// All three move together, with the right keys in the right order. Each pose of `example` lasts for
// its percentage of the right time, and then they lift every key for its gap, which is in ticks.
pub fn in_rhythm(example: Phrase, percents: [Int], gaps: [Int] = []) -> Phrase {
  var sung = List<Pose>(), beat = 0, from = 0
  for tick, pose in example {
    if example.get(tick + 1) == pose { continue }
    sung += List.filled((tick + 1 - from) * percents[beat] / 100, pose)
    if not gaps.is_empty() { sung += List.filled(gaps[beat], still) }
    (beat, from) = (beat + 1, tick + 1)
  }

  sung
}

// The tick at which the last key comes up.
pub fn last_key_up(phrase: [Pose]) -> Int {
  (phrase.find_last_where(pose => pose != still) else panic("nothing was sung")) + 1
}

// The ticks at which a part's level changes.
pub fn changes(phrase: [Pose], part: Part) -> List<Int> {
  List
    .filled_by(phrase.size + 1, tick => tick)
    .filter(tick => level_at(phrase, part, tick) != level_at(phrase, part, tick - 1))
}

// A part's key, and the milliseconds at which it goes down and comes up.
pub type Held = (Part, Step, Int, Int)

// Where two of a part's keys are down at once, the one that's listed later sounds.
pub fn phrase_of(keys: [Held]) -> Phrase {
  var phrase = List.filled((keys.map(key => key.3).max() else 0) / 20, still)
  for (part, step, from, to) in keys {
    for tick in from / 20..to / 20 { phrase[tick].of(part) = step }
  }

  phrase
}

pub fn in_unison(from: Int, to: Int) -> List<Held> { Part.all.map(part => (part, 2, from, to)) }

// Each pose is held for up to 0.6 seconds, so some join a moment and some open one.
pub fn improvise(poses: [(Pose, u8)]) -> Phrase {
  poses.flat_map(((pose, ticks)) => List.filled(ticks % 31, pose))
}

// A test takes one of these as a parameter, to draw cards from.
pub data Sketch { seed: u64, poses: List<(Pose, u8, Bool)> = [] }

// Cards that could be kept, of three kinds: one with staggered parts, one with long rests, and one
// that's as messy as a real recording. The last two are left out if they have a flaw.
pub fn drawn_cards(sketch: Sketch) -> List<Phrase> {
  messy = improvise(sketch.poses.map(((pose, ticks, _)) => (pose, ticks)))
  [staggered(sketch.seed)] + [with_long_rests(sketch.poses), messy].filter_map(as_card)
}

fn as_card(sung: Phrase) -> Phrase? {
  draft = tidy(sung.first_items(300))
  if draft.flaw() is none { draft.phrase } else { none }
}

// The poses that aren't sung are rests of up to 2.5 seconds.
fn with_long_rests(poses: [(Pose, u8, Bool)]) -> Phrase {
  poses.flat_map(((pose, ticks, is_sung)) => if is_sung {
    List.filled(12 + ticks % 31, pose)
  } else {
    List.filled(ticks / 2, still)
  })
}

// Each part has up to four notes, anywhere among a few moments, so one part is often over before
// another begins. The ticks between moments are drawn too.
fn staggered(seed: u64) -> Phrase {
  var rng = random.new(seed)
  loop {
    var moments: List<Int> = [0]
    for i in 0..2 + rng.below(5) { moments.push(moments[i] + 240 + 20 * rng.below(39)) }
    var keys = List<Held>()
    for part in Part.all {
      for _ in 0..1 + rng.below(4) {
        from = rng.below(moments.size - 1)
        to = min(from + 1 + rng.below(2), moments.size - 1)
        keys.push((part, 1 + rng.below(3), moments[from], moments[to]))
      }
    }

    if as_card(phrase_of(keys)) is some(card) { return card }
  }
}

// One player holds a level, from a tick of the take and for some ticks, in place of the right one.
pub data Mistake { part: Part, level: Level, from: u8, ticks: u8 }

pub fn with_mistakes(take phrase: Phrase, mistakes: [Mistake]) -> Phrase {
  for mistake in mistakes {
    to = Int(mistake.from) + mistake.ticks % 40
    phrase += List.filled(max(0, to - phrase.size), still)
    for tick in Int(mistake.from)..to { phrase[tick].of(mistake.part) = mistake.level }
  }

  phrase
}

pub fn points_by_part(verdict: Verdict) -> List<Int> {
  Part.all.map(part => Int(verdict.points(part)))
}
