// The three seats, in the order that their keys lie on the keyboard.
import ../rules/keymap { Control }
import ../rules/parts { Part, step_name, steps }
import ../state/controls
import ../state/stage

pub view Seats() {
  <div class="seats">
    for part in Part.all { <Seat part={part}/> }
  </div>
}

view Seat(part: Part) {
  <section class="seat {part.name}" aria-label={part.title}>
    <h2>{part.title}</h2>
    <div class="keys">
      for step in steps { <KeyCap control={Control { part, step }}/> }
    </div>
  </section>
}

// A key on the screen lights up with the real one, and can be held by a finger in its place.
view KeyCap(control: Control) {
  live name = step_name(control.part, control.step)

  <button
    class="keycap plain"
    tabindex="-1"
    aria-label="{control.part.title}: {@name}"
    aria-pressed={stage.pose.of(control.part) == control.step}
    on.pointerdown={if event.button == 0 { stage.press(control, event.time_stamp) }}
    on.pointermove={}
    on.pointerup={stage.release(control, event.time_stamp)}
    on.pointercancel={stage.release(control, event.time_stamp)}
    on.contextmenu.prevent={}
  >
    <b>{controls.keymap.key_for(control).label}</b>
    <span>{@name}</span>
  </button>
}
