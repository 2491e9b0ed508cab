// The three parts of the voice, and who plays them.
import json { Json }

pub table Part | title: Str {
  breath       | "Breath"
  pitch        | "Pitch"
  mouth        | "Mouth"
}

// Which of a part's three keys is down, or `rest` if none is.
pub type Level = Int where 0 <= it <= 3
pub type Step = Int where 1 <= it <= 3

pub const rest = 0
pub const steps: List<Step> = [1, 2, 3]

pub table step_name(part: Part, step: Step) -> Str {
  :breath | 1 => "soft"
  :breath | 2 => "full"
  :breath | _ => "big"
  :pitch  | 1 => "low"
  :pitch  | 2 => "mid"
  :pitch  | _ => "high"
  :mouth  | 1 => "oo"
  :mouth  | 2 => "ah"
  :mouth  | _ => "ee"
}

// One value for each part.
pub data Trio<T> { breath: T, pitch: T, mouth: T }

pub Trio<T: Json> is Json

pub fn trio<T>(make: fn(Part) -> T) -> Trio<T> {
  Trio { breath: make(:breath), pitch: make(:pitch), mouth: make(:mouth) }
}

pub fn Trio.of(self, part: Part) -> edit T {
  match part {
    :breath => @breath
    :pitch => @pitch
    :mouth => @mouth
  }
}

// What the whole singer is doing at one moment.
pub type Pose = Trio<Level>

pub const still: Pose = Trio { breath: rest, pitch: rest, mouth: rest }

pub type Player = person | page

// Who sits in each seat. A seat has one player, and plays one part.
pub type Cast = Trio<Player>

pub fn has_page(cast: Cast) -> Bool {
  claim result == (any part: Part { cast.of(part) == :page })

  Part.all.any(part => cast.of(part) == :page)
}

// Each part of the voice comes from whoever has its seat, and from nobody else.
pub fn combine(cast: Cast, people: Pose, page: Pose) -> Pose {
  claim every part: Part {
    result.of(part) == if cast.of(part) == :person { people.of(part) } else { page.of(part) }
  }

  trio(part => if cast.of(part) == :person { people.of(part) } else { page.of(part) })
}

// Between cards the page has nothing to follow, so it holds a middle key whenever a person plays.
pub fn accompany(cast: Cast, people: Pose) -> Pose {
  // A person's part is theirs alone, and the keys of a seat that the page has do nothing.
  spec has_company = any part: Part { cast.of(part) == :person and people.of(part) != rest }
  claim every part: Part {
    if cast.of(part) == :person { result.of(part) == people.of(part) }
  }

  claim every part: Part {
    if cast.of(part) == :page {
      result.of(part) == if has_company { 2 } else { rest }
    }
  }

  is_playing = combine(cast, people, still) != still
  combine(cast, people, if is_playing { Trio { breath: 2, pitch: 2, mouth: 2 } } else { still })
}
