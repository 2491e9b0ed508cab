// The judgment of a finished take.
import ./accuracy { Percent, accuracy }
import ./alignment { Alignment, align, as_counted }
import ./allowances { run_up }
import ./answers { Answer, answers }
import ./moves { Cue, cues }
import ./parts { Part, Player, Trio, has_page, trio }
import ./slips { slips }
import ./take { Take }
import ./timing { Timing, timing }

// A part that earns this many points earns a star.
pub const star_points = 85

// `missed` has the ticks of the example whose cues got no answer.
pub data Ribbon { points: Percent, answers: List<Answer>, missed: List<Int> }

pub type Verdict {
  pub readonly attempt: Take,
  pub readonly alignment: Alignment,
  pub readonly ribbons: Trio<Ribbon>,
}
  // All three ribbons are judged with the same alignment.
  claim every part: Part {
    @ribbons.of(part).answers == answers(cues(@attempt.example, @attempt.sung, part), @alignment)
  }
  claim every part: Part {
    if @attempt.cast.of(part) == :person {
      @ribbons.of(part).points == accuracy(@attempt.example, @attempt.sung, part, @alignment)
    }
  }
  // The cues that are marked as missed are just those that this alignment left unanswered.
  claim every part: Part {
    @ribbons.of(part).missed == unanswered(cues(@attempt.example, @attempt.sung, part), @alignment)
  }
  // A part that the page played earns no points.
  claim every part: Part {
    @attempt.cast.of(part) == :person or @ribbons.of(part).points == 0
  }
  // People who sing beside the page are judged on its clock.
  claim every part: Part {
    if @attempt.cast.of(part) == :page { @alignment.start == run_up and @alignment.stretch == 100 }
  }

spec fn unanswered(asked: [Cue], alignment: Alignment) -> [Int] {
  asked
    .filter(cue => not answers(asked, alignment).any(answer => answer.asked == cue.asked))
    .map(cue => cue.asked.tick)
}

pub proof fn no_cue_goes_unmarked(verdict: Verdict, part: Part) {
  spec asked = cues(verdict.attempt.example, verdict.attempt.sung, part)
  spec marks = verdict.ribbons.of(part)
  claim every cue in asked {
    marks.missed.has(cue.asked.tick) or marks.answers.any(answer => answer.asked == cue.asked)
  }
}

pub fn Verdict.new(attempt: Take) -> Verdict {
  claim result.attempt == attempt
  claim has_page(attempt.cast) or result.alignment == align(attempt.example, attempt.sung)

  // The page can't follow anyone, so it sets the time whenever it has a seat.
  alignment = if has_page(attempt.cast) { as_counted } else { align(attempt.example, attempt.sung) }
  Verdict { attempt, alignment, ribbons: trio(part => ribbon(attempt, part, alignment)) }
}

fn ribbon(attempt: Take, part: Part, alignment: Alignment) -> Ribbon {
  claim result.missed == unanswered(cues(attempt.example, attempt.sung, part), alignment)

  // Nobody is said to have missed a cue that wasn't asked of them, or that they played on the tick.
  claim every tick in result.missed {
    any cue in cues(attempt.example, attempt.sung, part) {
      cue.asked.tick == tick and not cue.made.has(alignment.take_tick(tick))
    }
  }

  asked = cues(attempt.example, attempt.sung, part)
  given = answers(asked, alignment)
  Ribbon {
    points: match attempt.cast.of(part) {
      :person => accuracy(attempt.example, attempt.sung, part, alignment)
      :page => 0
    },
    answers: given,
    missed: asked
      .filter(cue => not given.any(answer => answer.asked == cue.asked))
      .map(cue => cue.asked.tick),
  }
}

pub fn Verdict.points(self, part: Part) -> Percent { @ribbons.of(part).points }

// What a part's row and the summary both say of it.
pub fn Verdict.timing(self, part: Part) -> Timing {
  // The page never leads or lags, and people who sing beside it are measured against the card.
  claim if @attempt.cast.of(part) == :page {
    result == :on_time
  } else if has_page(@attempt.cast) {
    result == @timing_by_card(part)
  }

  if @attempt.cast.of(part) == :page { return :on_time }
  if has_page(@attempt.cast) { return @timing_by_card(part) }
  if @is_sung_as_one() { return :on_time }
  apart = @slips(part)
  if apart.is_empty() { @timing_by_card(part) } else { timing(apart) }
}

// Whether every cue was answered, and each moment has an answer that all of its players moved with.
// Such people can still have slips, since a key that's pressed twice may answer by either press.
fn Verdict.is_sung_as_one(self) -> Bool {
  if Part.all.any(part => not @ribbons.of(part).missed.is_empty()) { return false }
  asked = Part.all.flat_map(part => cues(@attempt.example, @attempt.sung, part))
  given = Part.all.flat_map(part => @ribbons.of(part).answers)
  asked.map(cue => cue.asked.tick).all(moment => {
    due = asked.filter(cue => cue.asked.tick == moment)
    given.any(answer => answer.asked.tick == moment and due.all(cue => cue.made.has(answer.tick)))
  })
}

fn Verdict.slips(self, part: Part) -> List<Int> {
  slips(trio(seat => @ribbons.of(seat).answers), part)
}

fn Verdict.timing_by_card(self, part: Part) -> Timing {
  timing(@ribbons.of(part).answers.map(answer => answer.late_ms))
}

pub fn Verdict.is_together_off_rhythm(self) -> Bool {
  Part.all.all(part => @timing(part) == :on_time)
    and Part.all.any(part => @timing_by_card(part) != :on_time)
}

// People who make their shared moves at the same instant are on time, however far they are from
// the card. That goes for anyone who answered a cue along with someone else.
pub proof fn moving_as_one_is_on_time(verdict: Verdict, part: Part, partner: Part) {
  spec ribbons = verdict.ribbons

  require not has_page(verdict.attempt.cast), partner != part
  require any own in ribbons.of(part).answers {
    ribbons.of(partner).answers.any(other => other.asked.tick == own.asked.tick)
  }

  require every first: Part {
    every second: Part {
      move_as_one(ribbons.of(first).answers, ribbons.of(second).answers)
    }
  }

  claim verdict.timing(part) == :on_time
}

// Two people who meet their cues on the tick are on time, wherever the third is.
pub proof fn two_on_the_tick_are_on_time(verdict: Verdict, part: Part, partner: Part) {
  spec ribbons = verdict.ribbons

  require partner != part, not ribbons.of(part).answers.is_empty()
  require ribbons.of(part).answers.all(answer => answer.late_ms == 0)
  require ribbons.of(partner).answers.all(answer => answer.late_ms == 0)

  claim verdict.timing(part) == :on_time
}

spec fn move_as_one(first: [Answer], second: [Answer]) -> Bool {
  every one in first {
    every other in second { one.asked.tick != other.asked.tick or one.tick == other.tick }
  }
}

// The parts that people played.
pub fn Verdict.people(self) -> List<Part> {
  Part.all.filter(part => @attempt.cast.of(part) == Player.person)
}

pub fn Verdict.total(self) -> Int {
  // The total is what the people earned, so the page can't carry a team.
  claim result == @people().sum(part => @points(part))

  @points(:breath) + @points(:pitch) + @points(:mouth)
}

// The singer comes alive when all three parts earn a star in the same take.
pub fn Verdict.is_alive(self) -> Bool {
  claim result == (every part: Part { @points(part) >= 85 })
  claim if result {
    every part: Part { @attempt.cast.of(part) == :person }
  }

  Part.all.all(part => @points(part) >= star_points)
}
