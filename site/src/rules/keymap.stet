// Which keys belong to whom.
import json { Json }
import ./parts { Part, Step }

// One of the nine things that a key can do.
pub data Control { part: Part, step: Step }

// `code` says where the key is on any layout, and `label` is what's printed on it.
pub data Key is Json { code: Text, label: Text }

const key_count = 9

pub type Keymap { keys: List<Key> }
  claim @keys.size == key_count
  // No key is listed twice, so none can be shared.
  claim every i in 0..key_count {
    every j in 0..key_count { i == j or @keys[i].code != @keys[j].code }
  }

pub Keymap is Json

// These letters are in the same places on QWERTY, QWERTZ and AZERTY keyboards.
pub fn Keymap.new() -> Keymap {
  Keymap {
    keys: [
      Key { code: "KeyS", label: "S" },
      Key { code: "KeyD", label: "D" },
      Key { code: "KeyF", label: "F" },
      Key { code: "KeyH", label: "H" },
      Key { code: "KeyJ", label: "J" },
      Key { code: "KeyK", label: "K" },
      Key { code: "ArrowLeft", label: "←" },
      Key { code: "ArrowDown", label: "↓" },
      Key { code: "ArrowRight", label: "→" },
    ],
  }
}

fn Control.position(self) -> Int { Int(@part) * 3 + @step - 1 }

pub fn Keymap.key_for(self, control: Control) -> Key { @keys[control.position()] }

pub fn Keymap.control_for(self, code: Str) -> Control? {
  // A key works the control that it's shown on, and no other.
  claim every control: Control { (result == control) == (@key_for(control).code == code) }

  position = try @keys.find_where(key => key.code == code)
  Control { part: Part.all[position / 3], step: position % 3 + 1 }
}

// If another control has the key already, the two swap keys, so that neither is left without one.
pub fn Keymap.assign(edit self, control: Control, key: Key) {
  claim @key_for(control) == key
  claim every other: Control {
    if other != control and (old self).key_for(other).code != key.code {
      @key_for(other) == (old self).key_for(other)
    }
  }

  claim every other: Control {
    if other != control and (old self).key_for(other).code == key.code {
      @key_for(other) == (old self).key_for(control)
    }
  }

  if @control_for(key.code) is some(holder) { @keys.swap(holder.position(), control.position()) }
  @keys[control.position()] = key
}
