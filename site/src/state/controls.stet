// What the people at the keyboard are doing.
import ../rules/hands { Hands }
import ../rules/keymap { Control, Keymap }

pub live keymap = Keymap()

var hands = Hands()

pub live pose = @hands.pose()

pub fn press(control: Control) { @hands.press(control) }

pub fn release(control: Control) { @hands.release(control) }

pub fn release_all() { @hands = Hands() }
