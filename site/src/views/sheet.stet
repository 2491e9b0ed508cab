// The three ribbons, which all share one timeline.
import ../rules/keymap { Control }
import ../rules/parts { Part, step_name }
import ../rules/phrase { Note, notes }
import ../state/controls
import ../state/stage
import ./timeline { Timeline, lane_y }

pub view Sheet() {
  live timeline = Timeline(stage.example.size)
  live pen_x: F64? = match stage.act {
    :resting => none
    :demonstrating => @timeline.example_x(stage.position)
  }

  <div class="sheet">
    for part in Part.all { <Ribbon part={part} timeline={@timeline}/> }
    <div class="overlay">
      if @pen_x is some(x) { <div class="pen" style.left="{x.clamp(0.0, 100.0)}%"></div> }
    </div>
  </div>
}

view Ribbon(part: Part, timeline: Timeline) {
  live asked = notes(stage.example, part)

  <div class="ribbon {part.name}" role="group" aria-label="{part.title} ribbon">
    <div class="heading"><h3>{part.title}</h3></div>
    <div class="lanes">
      for note in @asked key note.from { <Bar part={part} note={note} timeline={timeline}/> }
    </div>
  </div>
}

// One note of the example, with the key that plays it.
view Bar(part: Part, note: Note, timeline: Timeline) {
  <span
    class="bar"
    style.left="{timeline.example_x(F64(note.from))}%"
    style.right="{(100.0 - timeline.example_x(F64(note.to))).round_to(2)}%"
    style.top="{lane_y(note.step)}%"
  >
    <span class="words">
      <b>{controls.keymap.key_for(Control { part, step: note.step }).label}</b>
      " {step_name(part, note.step)}"
    </span>
  </span>
}
