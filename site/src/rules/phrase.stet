// Singing that's written down, whether it's a card's example or what the players did.
import ./parts { Level, Part, Pose, Step, rest, still }

// Time is counted in ticks of this length.
pub const tick_ms = 20

// A phrase has one pose for each tick.
pub type Phrase = List<Pose>

// The singer is still before a phrase and after it.
pub fn pose_at(phrase: [Pose], tick: Int) -> Pose { phrase.get(tick) else still }

pub fn level_at(phrase: [Pose], part: Part, tick: Int) -> Level { pose_at(phrase, tick).of(part) }

pub fn has_note(phrase: [Pose], part: Part) -> Bool { phrase.any(pose => pose.of(part) != rest) }

// The ticks from `from` until just before `to`.
pub data Span { from: Size, to: Size }

// Where the singing starts and stops. It's none if no key is ever down.
pub fn sounding(phrase: [Pose]) -> Span? {
  claim (result is none) == phrase.all(pose => pose == still)
  claim if result is some(span) {
    span.from < span.to <= phrase.size
      and phrase[span.from] != still
      and phrase[span.to - 1] != still
      and (every tick, pose in phrase { pose == still or span.from <= tick < span.to })
  }

  first = try phrase.find_where(pose => pose != still)
  last = try phrase.find_last_where(pose => pose != still)
  Span { from: first, to: last + 1 }
}

// One key that's held from the tick `from` until just before `to`.
pub data Note { step: Step, from: Int, to: Int }

pub fn notes(phrase: [Pose], part: Part) -> List<Note> {
  // The notes are in order, and none overlaps the next.
  claim every note in result { 0 <= note.from < note.to <= phrase.size }
  claim every i in 1..result.size { result[i - 1].to <= result[i].from }

  // They cover every tick at which a key is down, with that key, and no other tick.
  claim every note in result {
    every tick in note.from..note.to { phrase[tick].of(part) == note.step }
  }

  claim every tick, pose in phrase {
    pose.of(part) == rest or result.any(note => note.from <= tick < note.to)
  }

  // A key that's held is one note, and not several.
  claim every note in result {
    level_at(phrase, part, note.from - 1) != note.step
      and level_at(phrase, part, note.to) != note.step
  }

  var found = List<Note>(), from = 0
  for tick, pose in phrase {
    invariant every done in 0..from {
      phrase[done].of(part) == rest or found.any(note => note.from <= done < note.to)
    }

    invariant every held in from..tick { phrase[held].of(part) == level_at(phrase, part, tick) }

    level = pose.of(part)
    if level_at(phrase, part, tick + 1) == level { continue }
    if level != rest { found.push(Note { step: level, from, to: tick + 1 }) }
    from = tick + 1
  }

  found
}
