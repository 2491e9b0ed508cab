import json

const high_pitch = Control { part: :pitch, step: 3 }
const soft_breath = Control { part: :breath, step: 1 }

test "each player starts with three keys of their own" {
  keymap = Keymap()
  expect keymap.control_for("KeyS") == soft_breath
  expect keymap.control_for("KeyK") == high_pitch
  expect keymap.control_for("ArrowDown") == Control { part: :mouth, step: 2 }
  expect keymap.control_for("KeyG") is none
}

test "a key that's replaced belongs to nobody" {
  var keymap = Keymap()
  keymap.assign(soft_breath, Key { code: "KeyQ", label: "Q" })
  expect keymap.control_for("KeyQ") == soft_breath
  expect keymap.control_for("KeyS") is none
}

test "taking another player's key gives them yours" {
  var keymap = Keymap()
  keymap.assign(soft_breath, Key { code: "KeyK", label: "K" })
  expect keymap.control_for("KeyK") == soft_breath
  expect keymap.control_for("KeyS") == high_pitch
}

test "a saved keymap that shares a key isn't read" {
  saved = json.encode(Keymap())
  expect json.try_decode<Keymap>(saved) == Keymap()
  expect json.try_decode<Keymap>(saved.replace("KeyH", "KeyS")) is none
}
