// A dialog for moving the keys, since some keyboards can't report certain three at once.
import unicode
import widgets/dialog
import ../rules/keymap { Control, Key }
import ../rules/parts { Part, step_name, steps }
import ../state/controls

// This is none for the keys that run the page, and for others that have no short label.
fn playable_key(event: KeyEvent) -> Key? {
  if event.ctrl or event.meta or event.alt or event.code.is_empty() { return none }
  label: Text = match event.key {
    "ArrowLeft" => "←"
    "ArrowRight" => "→"
    "ArrowUp" => "↑"
    "ArrowDown" => "↓"
    else => event.key
  }

  if label.char_count() != 1 or label.is_blank() { return none }
  Key { code: event.code, label: unicode.upper(label) }
}

fn name(control: Control) -> Text {
  "{control.part.title}'s “{step_name(control.part, control.step)}”"
}

pub view KeyChooser(on.close) {
  var waiting: Control? = none
  var notice = "Pick a key, and then press the one that you'd like instead."

  fn pick(control: Control) {
    @waiting = control
    @notice = "Press a key for {name(control)}."
  }

  fn hear(event: KeyEvent) {
    control = @waiting else return
    key = playable_key(event) else {
      @notice = "That one can't be played. Press a letter, a digit, a symbol or an arrow."
      return
    }

    event.prevent_default()
    @notice = "{name(control)} is now {key.label}."
    if controls.keymap.control_for(key.code) is some(holder) and holder != control {
      @notice += " It swapped keys with {name(holder)}."
    }

    controls.assign(control, key)
    @waiting = none
  }

  fn reset() {
    controls.reset_keys()
    @waiting = none
    @notice = "The keys are back where they started."
  }

  <dialog.Dialog aria-label="Change keys" on.close={on.close()} on.keydown={hear(event)}>
    <h2>"Change keys"</h2>
    <p>"Make room for six elbows. If a key goes dead while two others are held, move it too."</p>
    for part in Part.all {
      <div class="choices {part.name}">
        <h3>{part.title}</h3>
        for step in steps {
          control = Control { part, step }
          <button
            aria-label="Change {name(control)}"
            aria-pressed={@waiting == control}
            on.click={pick(control)}
          >
            <b>{controls.keymap.key_for(control).label}</b>
            " {step_name(part, step)}"
          </button>
        }
      </div>
    }
    <p class="notice" role="status">{@notice}</p>
    <footer>
      <button on.click={reset()}>"Reset"</button>
      <button class="primary" on.click={on.close()}>"Done"</button>
    </footer>
  </dialog.Dialog>
}
