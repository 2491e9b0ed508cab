// What the people at the keyboard are doing.
import storage
import ../rules/hands { Hands, Holder }
import ../rules/keymap { Control, Key, Keymap }

live saved_keymap = storage.slot("keymap", Keymap())
pub live keymap = @saved_keymap.value

var hands = Hands()

pub live pose = @hands.pose()

pub fn press(control: Control, holder: Holder) { @hands.press(control, holder) }

pub fn release(control: Control, holder: Holder) { @hands.release(control, holder) }

pub fn release_all() { @hands = Hands() }

pub fn assign(control: Control, key: Key) { @saved_keymap.change(it => it.assign(control, key)) }

pub fn reset_keys() { @saved_keymap.set(Keymap()) }
