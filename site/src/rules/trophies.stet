// The best that's been done on each card.
import json { Json }
import ./accuracy { Percent }
import ./parts { Part }
import ./verdict { Verdict }

// Each part's best is kept by itself, so someone who's alone can earn the stars a seat at a time.
pub data Trophy is Json {
  breath: Percent = 0,
  pitch: Percent = 0,
  mouth: Percent = 0,
  came_alive: Bool = false,
}

pub table best(trophy: Trophy, part: Part) -> Percent {
  _ | :breath => trophy.breath
  _ | :pitch  => trophy.pitch
  _ | :mouth  => trophy.mouth
}

pub fn Trophy.after(self, verdict: Verdict) -> Trophy {
  claim every part: Part {
    best(result, part) == max(best(self, part), verdict.points(part))
  }

  claim result.came_alive == (@came_alive or verdict.is_alive())

  // The page can't win anything for anyone.
  claim every part: Part {
    if verdict.attempt.cast.of(part) == :page {
      best(result, part) == best(self, part) and result.came_alive == @came_alive
    }
  }

  Trophy {
    breath: max(@breath, verdict.points(:breath)),
    pitch: max(@pitch, verdict.points(:pitch)),
    mouth: max(@mouth, verdict.points(:mouth)),
    came_alive: @came_alive or verdict.is_alive(),
  }
}
