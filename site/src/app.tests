// Playing with the keys, and listening to the cards.
import test_tabs { css, open_tab, wait }
import ./helpers { Unplugged, heard, lit_keys, open_card }
import ./state/speaker { Loudspeaker }

with test_tabs, Loudspeaker = Unplugged {}

test "the voice fills out as each player joins in" {
  tab = open_tab("/")
  expect heard(tab) == "Not a sound"
  tab.key_down("down")
  expect heard(tab) == "No sound without Breath"
  tab.key_down("d")
  expect heard(tab) == "A whispered “ah”"
  tab.key_down("k")
  expect heard(tab) == "A high “ah”, in full voice"
  expect lit_keys(tab) == ["full", "high", "ah"]
  tab.key_up("down")
  expect heard(tab) == "A high hum"
  tab.key_up("k")
  expect heard(tab) == "Just air"
}

test "each of the nine keys works one control, and letting it go leaves the others down" {
  tab = open_tab("/")
  keys = ["s", "d", "f", "h", "j", "k", "left", "down", "right"]
  names = ["soft", "full", "big", "low", "mid", "high", "oo", "ah", "ee"]
  for i, key in keys {
    tab.key_down(key)
    expect lit_keys(tab).last() == names[i]
    expect lit_keys(tab).size == i / 3 + 1
  }

  for key in ["f", "k", "right"] { tab.key_up(key) }
  expect lit_keys(tab) == ["full", "mid", "ah"]
  for key in ["d", "j", "down"] { tab.key_up(key) }
  expect lit_keys(tab) == ["soft", "low", "oo"]
}

test "letting go of Command lets go of every key, since a Mac may not have reported them" {
  tab = open_tab("/")
  tab.key_down("f")
  tab.key_down("meta")
  expect lit_keys(tab) == ["big"]
  tab.key_up("meta")
  expect lit_keys(tab).is_empty()
}

test "a key that repeats doesn't take over from a newer one" {
  tab = open_tab("/")
  tab.key_down("h")
  tab.key_down("j")
  tab.key_repeat("h")
  expect lit_keys(tab) == ["mid"]
}

test "three fingers can play the keys on the screen at once" {
  tab = open_tab("/")
  tab.finger_down("Breath: soft", 10.0, 10.0, finger: 1)
  tab.finger_down("Pitch: low", 10.0, 10.0, finger: 2)
  tab.finger_down("Mouth: ee", 10.0, 10.0, finger: 3)
  expect heard(tab) == "A low “ee”, in full voice"
  tab.finger_up(finger: 2)
  expect lit_keys(tab) == ["soft", "ee"]
  tab.cancel_touch()
  expect lit_keys(tab).is_empty()
}

test "leaving the tab lets go of every key" {
  tab = open_tab("/")
  tab.key_down("f")
  tab.hide()
  tab.show()
  expect heard(tab) == "Not a sound"
}

test "the puppet demonstrates the card, and the keys light up with it" {
  tab = open_tab("/")
  tab.click("Listen")
  wait(700ms)
  expect lit_keys(tab) == ["big", "high", "ah"]
  wait(720ms)
  expect lit_keys(tab) == ["full", "mid", "ah"]
  wait(1400ms)
  expect heard(tab) == "A whispered “oo”" and tab.count(css(".pen")) == 1
  wait(400ms)
  expect heard(tab) == "Not a sound" and tab.count(css(".pen")) == 0
}

test "the ribbons show the card's notes, with their keys" {
  tab = open_card("Gasp")
  expect tab.texts(css(".breath .bar")) == ["F big", "D full", "F big"]
  expect tab.texts(css(".pitch .bar")) == ["J mid", "K high"]
  expect tab.texts(css(".mouth .bar")) == ["↓ ah", "← oo"]

  // The sheet is 30 + 108 + 14 ticks wide, and this note is from tick 48 to 72 of the example.
  expect tab.attribute(css(".bar", text: "J mid"), "style")
    == "left: 51.32%; right: 32.89%; top: 50%;"
}

test "a slow demonstration lasts longer, and Escape stops it" {
  tab = open_tab("/")
  tab.click("Slowly")
  tab.click("Listen")
  wait(1420ms)
  expect lit_keys(tab) == ["big", "high", "ah"]
  tab.press("escape")
  expect heard(tab) == "Not a sound"
}

test "the puppet's neck stretches for Pitch, and for nobody else" {
  tab = open_tab("/")
  tab.key_down("f")
  tab.key_down("down")
  wait(1s)
  expect tab.attribute(css(".neck"), "height") == "28"
  tab.key_down("k")
  wait(2s)
  expect tab.attribute(css(".neck"), "height") == "92"
}

test "a muted singer says so" {
  tab = open_tab("/")
  tab.click("Mute")
  tab.key_down("f")
  expect heard(tab) == "Just air (muted)"
  tab.click("Unmute")
  expect heard(tab) == "Just air"
}

test "the browser's shortcuts aren't played" {
  tab = open_tab("/")
  tab.key_down("ctrl")
  tab.key_down("f")
  expect lit_keys(tab).is_empty()
}

test "a finger that brushes a key doesn't let go of it for the player who's holding it" {
  tab = open_tab("/")
  tab.key_down("f")
  tab.tap("Breath: big")
  expect lit_keys(tab) == ["big"]
}

test "a key is down for as long as the keyboard or any finger holds it" {
  set_time_limit(120s)
  tab = open_tab("/")

  // Holder 0 is the keyboard. Each holder presses and lets go once for every choice of the others.
  var is_holding = [false; 3]
  for holder in [0, 0, 1, 0, 0, 1, 2, 0, 0, 1, 0, 1, 1, 2, 1, 2, 2, 1, 2, 0, 2, 2, 1, 2] {
    is_holding[holder] = not is_holding[holder]
    match (holder, is_holding[holder]) {
      (0, true) => tab.key_down("f")
      (0, false) => tab.key_up("f")
      (_, true) => tab.finger_down("Breath: big", 10.0 * F64(holder), 10.0, finger: holder)
      (_, false) => tab.finger_up(finger: holder)
    }

    expect lit_keys(tab).has("big") == is_holding.has(true)
  }
}
