import test_tabs { BrowserTab, css, open_tab, role, wait }

with test_tabs

fn heard(tab: BrowserTab) -> Text { tab.texts(css("figcaption")).join("") }

fn lit_keys(tab: BrowserTab) -> List<Text> { tab.texts(css(".keycap[aria-pressed=true] span")) }

test "the voice fills out as each player joins in" {
  tab = open_tab("/")
  expect heard(tab) == "Not a sound"
  tab.key_down("down")
  expect heard(tab) == "No sound without Breath"
  tab.key_down("d")
  expect heard(tab) == "A whispered “ah”"
  tab.key_down("k")
  expect heard(tab) == "A high “ah”, in full voice"
  expect lit_keys(tab) == ["full", "high", "ah"]
  tab.key_up("down")
  expect heard(tab) == "A high hum"
  tab.key_up("k")
  expect heard(tab) == "Just air"
}

test "a key that repeats doesn't take over from a newer one" {
  tab = open_tab("/")
  tab.key_down("h")
  tab.key_down("j")
  tab.key_repeat("h")
  expect lit_keys(tab) == ["mid"]
}

test "three fingers can play the keys on the screen at once" {
  tab = open_tab("/")
  tab.finger_down("Breath: soft", 10.0, 10.0, finger: 1)
  tab.finger_down("Pitch: low", 10.0, 10.0, finger: 2)
  tab.finger_down("Mouth: ee", 10.0, 10.0, finger: 3)
  expect heard(tab) == "A low “ee”, in full voice"
  tab.finger_up(finger: 2)
  expect lit_keys(tab) == ["soft", "ee"]
  tab.cancel_touch()
  expect lit_keys(tab).is_empty()
}

test "leaving the tab lets go of every key" {
  tab = open_tab("/")
  tab.key_down("f")
  tab.hide()
  tab.show()
  expect heard(tab) == "Not a sound"
}
