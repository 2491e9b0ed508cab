// The three ribbons, which all share one timeline.
import ../rules/alignment { as_counted }
import ../rules/allowances { run_up }
import ../rules/answers { Answer }
import ../rules/keymap { Control }
import ../rules/parts { Part, step_name }
import ../rules/phrase { Note, Phrase, notes }
import ../rules/verdict { Verdict, star_points }
import ../state/controls
import ../state/stage
import ./figures { Writing, least_widths }
import ./timeline { Timeline, lane_y }
import ./words

live sung: Phrase = match stage.act {
  :singing(attempt) => attempt.sung
  :recording(recording) => recording.sung
  else => stage.verdict?.attempt.sung else []
}

// Nobody knows yet how long a recording will be, so its sheet keeps ahead of the pen.
live length: Size = if stage.act is :recording(recording) {
  max(recording.least_length(), recording.sung.size - run_up)
} else {
  stage.example.size
}

live timeline = Timeline(@length, @sung, stage.verdict?.alignment else as_counted, stage.lining)

live pen_x: F64? = match stage.act {
  :resting => none
  :demonstrating => @timeline.example_x(stage.position)
  :singing(_) | :recording(_) => @timeline.example_x(stage.position - F64(run_up))
  :replaying(_) => @timeline.take_x(stage.whole(stage.position))
}

pub view Sheet() {
  <div class="sheet">
    for part in Part.all { <Ribbon part={part}/> }
    <div class="overlay">
      if stage.count is some(count) { <p class="count" role="timer" key={count}>"{count}"</p> }
      if @pen_x is some(x) { <div class="pen" style.left="{x.clamp(0.0, 100.0)}%"></div> }
    </div>
  </div>
}

view Ribbon(part: Part) {
  live asked = notes(stage.example, part)

  <div class="ribbon {part.name}" role="group" aria-label="{part.title} ribbon">
    <div class="heading">
      <h3>{part.title}</h3>
      if stage.verdict is some(verdict) {
        <Score verdict={verdict} part={part}/>
      } else if stage.cast.of(part) == :page {
        <p class="points">"Sung by the page"</p>
      }
    </div>
    <div class="lanes">
      <svg viewBox="0 0 100 100" preserveAspectRatio="none" aria-hidden="true">
        <path class="ink" d={@timeline.path(@sung, part)}/>
      </svg>
      for note in @asked key note.from { <Bar part={part} note={note}/> }
    </div>
    <div class="marks">
      if stage.verdict is some(verdict) and stage.lining == 1.0 {
        <Marks given={verdict.ribbons.of(part).answers} missed={verdict.ribbons.of(part).missed}/>
      }
    </div>
  </div>
}

view Score(verdict: Verdict, part: Part) {
  live points = verdict.points(part)

  if verdict.people().has(part) {
    <p class="points" class.starred={@points >= star_points}><b>"{@points}"</b> " of 100"</p>
  } else {
    <p class="points">"The page: no points"</p>
  }
  <p class="timing">{words.describe(verdict, part)}</p>
}

// One note of the example, with the key that plays it.
view Bar(part: Part, note: Note) {
  <span
    class="bar"
    style.left="{@timeline.example_x(F64(note.from))}%"
    style.right="{(100.0 - @timeline.example_x(F64(note.to))).round_to(2)}%"
    style.top="{lane_y(note.step)}%"
  >
    <span class="label">
      <b>{controls.keymap.key_for(Control { part, step: note.step }).label}</b>
      <span>" {step_name(part, note.step)}"</span>
    </span>
  </span>
}

view Marks(given: [Answer], missed: [Int]) {
  live off_time = given.filter(answer => not answer.is_on_time())
  live widths = least_widths(
    @off_time.map(answer => writing((due_x(answer) + made_x(answer)) / 2.0, figure(answer).size)),
    missed.map(tick => writing(@timeline.example_x(F64(tick)), cross_characters)),
  )

  for answer in given key answer.asked.tick {
    <Mark answer={answer} least_width={@off_time.find(answer).map(i => @widths[i])}/>
  }
  for tick in missed {
    <span class="missed" style.left="{@timeline.example_x(F64(tick))}%">"×"</span>
  }
}

// A cross is in larger type, so it's as wide as this many of a figure's characters.
const cross_characters = 3

fn writing(x: F64, characters: Size) -> Writing {
  Writing { middle: (x * 100.0).round().to_int_clamped(), characters }
}

fn due_x(answer: Answer) -> F64 { @timeline.example_x(F64(answer.asked.tick)) }

fn made_x(answer: Answer) -> F64 {
  if answer.is_on_time() { due_x(answer) } else { @timeline.take_x(answer.tick) }
}

fn side(answer: Answer) -> Literal {
  if answer.late_ms < 0 { "early" } else { "late" }
}

fn figure(answer: Answer) -> Text { "{answer.late_ms.abs()} {side(answer)}" }

// A line from a cue to the move that answered it, or a dot if the move was on time. A line has a
// figure, if its ribbon is at least `least_width` digits wide.
view Mark(answer: Answer, least_width: Int?) {
  <span
    class="mark {if answer.is_on_time() { "met" } else { side(answer) }}"
    style.left="{min(due_x(answer), made_x(answer))}%"
    style.width="{(made_x(answer) - due_x(answer)).abs().round_to(2)}%"
  >
    if least_width is some(digits) {
      // On a narrower ribbon, this has no size at all.
      <small style.font-size="clamp(0em, (100cqw - {digits}ch) * 1000, 1em)">
        {figure(answer)}
      </small>
    }
  </span>
}
