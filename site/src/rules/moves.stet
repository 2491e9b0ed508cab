// The moments at which a key goes down or comes up. Timing is judged by these.
import ./parts { Part, Pose, Step, rest }
import ./phrase { Note, level_at, notes }

pub type Gesture = press(Step) | release(Step)

pub data Move { gesture: Gesture, tick: Int }

// A move that the example asks for. `written` has the ticks of the example at which there's one
// like it, whether that's a cue or not, and `made` has those of the take.
pub data Cue { asked: Move, written: List<Int>, made: List<Int> } where written.has(asked.tick)

fn moves(phrase: [Pose], part: Part) -> List<Move> {
  claim every move in result { move.tick == phrase.size or is_heard(phrase, part, move) }
  claim every move: Move { result.has(move) == is_made(phrase, part, move) }
  claim is_in_order(result)

  played = notes(phrase, part)
  proof notes_move_in_order(played)
  played.flat_map(ends)
}

fn ends(note: Note) -> List<Move> {
  [
    Move { gesture: :press(note.step), tick: note.from },
    Move { gesture: :release(note.step), tick: note.to },
  ]
}

proof fn notes_move_in_order(played: [Note]) {
  require every note in played { note.from < note.to }
  require every j in 0..played.size {
    every i in 0..j { played[i].to <= played[j].from }
  }

  claim is_in_order(played.flat_map(ends))

  if played.size > 0 { notes_move_in_order(played[..played.size - 1]) }
}

spec fn is_in_order(among: [Move]) -> Bool {
  every j in 0..among.size {
    every i in 0..j {
      among[i].gesture != among[j].gesture or among[i].tick < among[j].tick
    }
  }
}

spec fn is_heard(phrase: [Pose], part: Part, move: Move) -> Bool {
  move.tick < phrase.size and is_made(phrase, part, move)
}

// Unlike `is_heard`, this counts the release of a key that's down when the phrase ends.
spec fn is_made(phrase: [Pose], part: Part, move: Move) -> Bool {
  if not (0 <= move.tick <= phrase.size) { return false }
  (before, after) = (level_at(phrase, part, move.tick - 1), level_at(phrase, part, move.tick))
  match move.gesture {
    :press(step) => before != step and after == step
    :release(step) => before == step and after != step
  }
}

// Changing from one key to another is a single cue, so a release only counts if a rest follows it.
pub fn cues(example: [Pose], sung: [Pose], part: Part) -> List<Cue> {
  // Nobody is credited with a move, or blamed for one, that the take doesn't show.
  claim every cue in result {
    every tick in cue.made {
      is_heard(sung, part, Move { gesture: cue.asked.gesture, tick })
    }
  }

  // The cues are moves of the example, and no move of the take that could answer one is overlooked.
  claim every cue in result { is_made(example, part, cue.asked) }
  claim every cue in result {
    every tick in 0..sung.size {
      if is_heard(sung, part, Move { gesture: cue.asked.gesture, tick }) { cue.made.has(tick) }
    }
  }

  // A part that has a note has a cue.
  claim if example.any(pose => pose.of(part) != rest) { not result.is_empty() }

  // Both lists are in order, and `written` has every move of the example that's like the cue.
  claim every cue in result { is_rising(cue.written) and is_rising(cue.made) }
  claim every cue in result {
    every tick: Int {
      cue.written.has(tick) == is_made(example, part, Move { gesture: cue.asked.gesture, tick })
    }
  }

  // A key that's still down when the take is ended was never let go.
  played = moves(sung, part).filter(move => move.tick < sung.size)
  prove every move in played { is_heard(sung, part, move) }
  written = moves(example, part)
  written
    .filter(move => move.gesture is :press(_) or level_at(example, part, move.tick) == rest)
    .map(asked => Cue {
      asked,
      written: ticks_like(asked, written),
      made: ticks_like(asked, played),
    })
}

fn ticks_like(asked: Move, among: [Move]) -> List<Int> {
  claim if is_in_order(among) { is_rising(result) }
  claim every tick: Int {
    result.has(tick) == among.has(Move { gesture: asked.gesture, tick })
  }

  among.filter(move => move.gesture == asked.gesture).map(move => move.tick)
}

pub spec fn is_rising(ticks: [Int]) -> Bool {
  every j in 0..ticks.size {
    every i in 0..j { ticks[i] < ticks[j] }
  }
}
