// A recording that has been tidied, and what would stop it from being a card.
import json { Json }
import ./parts { Part, Pose, rest, still }
import ./phrase { Phrase, has_note, level_at, pose_at, sounding }

// A move that's less than this many ticks after a moment's opening joins that moment.
const moment_ticks = 12

// A card lasts at least this many ticks.
const shortest_card = 50

// A recording stops this many ticks after its first key, so no draft that it makes is longer.
pub const longest_draft = 300

pub type Draft { pub readonly phrase: Phrase }
  // It has no silence before its first note, or after its last.
  claim @phrase.first() != still and @phrase.last() != still
  // Once anything changes, nothing else does for 240 ms. So no note or rest is shorter than that.
  claim every tick in 0..@phrase.size {
    if is_move(@phrase, tick) {
      every held in tick..tick + 12 { pose_at(@phrase, held) == pose_at(@phrase, tick) }
    }
  }

pub Draft is Json

fn is_move(phrase: [Pose], tick: Int) -> Bool { pose_at(phrase, tick) != pose_at(phrase, tick - 1) }

// Keys that are still down at the end of `sung` count as let go there.
pub fn tidy(sung: [Pose]) -> Draft {
  // Tidying makes nothing up, and makes the singing no longer.
  claim every pose in result.phrase { pose == still or sung.has(pose) }
  claim result.phrase.is_empty()
    or (any tick, pose in sung { pose != still and result.phrase.size <= sung.size - tick })

  var tidied = List<Pose>(), opening = -moment_ticks, held = still
  for tick in 0..sung.size {
    invariant tidied.size == tick and opening < tick
    invariant held == pose_at(sung, opening + 11) and held == pose_at(tidied, tick - 1)
    invariant every done in max(0, opening)..tick { tidied[done] == held }
    invariant every done in 0..tick {
      if is_move(tidied, done) and done != opening {
        done + 12 <= opening and (every later in done..done + 12 { tidied[later] == tidied[done] })
      }
    }

    invariant every done, pose in tidied {
      pose == still or (any start in 0..done + 1 { sung[start] != still })
    }

    if tick >= opening + moment_ticks and is_move(sung, tick) {
      (opening, held) = (tick, pose_at(sung, tick + moment_ticks - 1))
    }

    tidied.push(held)
  }

  span = sounding(tidied) else return Draft { phrase: [] }
  Draft { phrase: tidied[span.from..span.to] }
}

pub type Flaw = too_short | silent(Part) | alone(Part)

// The first reason why this can't be a card.
pub fn Draft.flaw(self) -> Flaw? {
  spec is_long_enough = @phrase.size * 20 >= 1000
  spec all_sing = every part: Part { @phrase.any(pose => pose.of(part) != rest) }
  spec all_have_company = every part: Part { @has_company(part) }
  claim (result == Flaw.too_short) == not is_long_enough
  claim (result is some(:silent(_))) == (is_long_enough and not all_sing)
  claim (result is none) == (is_long_enough and all_sing and all_have_company)

  if @phrase.size < shortest_card { return :too_short }
  if Part.all.first_where(part => not has_note(@phrase, part)) is some(part) {
    return :silent(part)
  }

  if Part.all.first_where(part => not @has_company(part)) is some(part) { return :alone(part) }
  none
}

// Whether the part ever changes at the same moment as another. Letting go at the end counts.
fn Draft.has_company(self, part: Part) -> Bool {
  for tick in 0..=@phrase.size {
    changing =
      Part.all.filter(seat => level_at(@phrase, seat, tick) != level_at(@phrase, seat, tick - 1))
    if changing.has(part) and changing.size > 1 { return true }
  }

  false
}
