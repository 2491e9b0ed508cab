// How closely one part of a take follows its example.
import ./alignment { Alignment }
import ./allowances { grace }
import ./parts { Level, Part, Pose, rest }
import ./phrase { level_at }

pub type Percent = Int where 0 <= it <= 100

// A rest where one is allowed is neither a hit nor a miss, so that doing nothing earns nothing.
pub type Mark = hit | miss | quiet

// This is the share of hits among the hits and misses, over the whole of both phrases.
pub fn accuracy(example: [Pose], sung: [Pose], part: Part, alignment: Alignment) -> Percent {
  claim if sung.all(pose => pose.of(part) == rest) { result == 0 }

  // Someone who plays, and only ever does what's asked for 60 ms before or after, gets full marks.
  spec has_played = any tick in 0..example.size {
    level_at(sung, part, alignment.take_tick(tick)) != rest
  }

  spec is_close = every tick in Int.min_value() + 3..Int.max_value() - 2 {
    held = level_at(sung, part, alignment.take_tick(tick))
    held == level_at(example, part, tick - 3) or held == level_at(example, part, tick + 3)
  }

  claim if has_played and is_close { result == 100 }

  // Someone who never holds a key that's asked for gets nothing, and full marks allow no wrong key
  // while the example lasts, nor a rest in the middle of a note.
  claim if result > 0 {
    any tick in Int.min_value() + 3..Int.max_value() - 2 {
      held = level_at(sung, part, alignment.take_tick(tick))
      held != rest and is_asked_near(example, part, tick, held)
    }
  }

  claim if result == 100 {
    every tick in 0..example.size {
      held = level_at(sung, part, alignment.take_tick(tick))
      is_asked_near(example, part, tick, held)
        or (held == rest and level_at(example, part, tick - 3) != level_at(example, part, tick + 3))
    }
  }

  first = min(0, alignment.place(0) / 100)
  last = max(example.size, alignment.place(sung.size) / 100)
  var hits: Size = 0, misses: Size = 0
  for tick in first..last + 1 {
    invariant if is_close { misses == 0 }
    invariant if is_close and hits == 0 {
      every done in first..tick { level_at(sung, part, alignment.take_tick(done)) == rest }
    }

    invariant if hits > 0 {
      any done in first..tick {
        held = level_at(sung, part, alignment.take_tick(done))
        held != rest and is_asked_near(example, part, done, held)
      }
    }

    invariant if misses == 0 {
      every done in first..tick {
        mark(example, part, done, level_at(sung, part, alignment.take_tick(done))) != :miss
      }
    }

    match mark(example, part, tick, level_at(sung, part, alignment.take_tick(tick))) {
      :hit => hits += 1
      :miss => misses += 1
      :quiet => {}
    }
  }

  if hits == 0 { 0 } else { 100 * hits / (hits + misses) }
}

spec fn is_asked_near(example: [Pose], part: Part, tick: Int, level: Level) -> Bool {
  level == level_at(example, part, tick - 3) or level == level_at(example, part, tick + 3)
}

// No note is shorter than this window, so its two ends show all that's asked for within it. Around
// a change, either key will do, and so will a gap between them.
pub fn mark(example: [Pose], part: Part, tick: Int, held: Int) -> Mark {
  before = level_at(example, part, tick - grace)
  after = level_at(example, part, tick + grace)
  if held != rest {
    return if held == before or held == after { :hit } else { :miss }
  }

  if before == after and before != rest { :miss } else { :quiet }
}
