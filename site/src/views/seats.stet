// The three seats, in the order that their keys lie on the keyboard.
import ../rules/keymap { Control }
import ../rules/parts { Part, Player, step_name, steps }
import ../state/controls
import ../state/stage

pub view Seats() {
  <div class="seats">
    for part in Part.all { <Seat part={part}/> }
  </div>
}

view Seat(part: Part) {
  <section
    class="seat {part.name}"
    class.filled={stage.cast.of(part) == :page}
    aria-label={part.title}
  >
    <div class="who">
      <h2>{part.title}</h2>
      <div class="players" role="group" aria-label="Who plays {part.title}">
        <Choice part={part} player={:person} label="Person"/>
        <Choice part={part} player={:page} label="Page"/>
      </div>
    </div>
    <div class="keys">
      for step in steps { <KeyCap control={Control { part, step }}/> }
    </div>
  </section>
}

view Choice(part: Part, player: Player, label: Str) {
  <button
    class="plain"
    aria-label="{label} plays {part.title}"
    aria-pressed={stage.cast.of(part) == player}
    on.click={stage.seat(part, player)}
  >
    {label}
  </button>
}

// A key on the screen lights up with the real one, and can be held by a finger in its place. It
// never takes the focus, which Space needs on the main button.
view KeyCap(control: Control) {
  live name = step_name(control.part, control.step)

  <button
    class="keycap plain"
    tabindex="-1"
    aria-label="{control.part.title}: {@name}"
    aria-pressed={stage.pose.of(control.part) == control.step}
    on.pointerdown={
      if event.button == 0 { stage.press(control, :pointer(event.id), event.time_stamp) }
    }
    on.mousedown.prevent={}
    on.pointermove={}
    on.pointerup={stage.release(control, :pointer(event.id), event.time_stamp)}
    on.pointercancel={stage.release(control, :pointer(event.id), event.time_stamp)}
    on.contextmenu.prevent={}
  >
    <b>{controls.keymap.key_for(control).label}</b>
    <span>{@name}</span>
  </button>
}
