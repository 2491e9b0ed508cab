// The dialogs, and what's kept after a reload.
import test_tabs { css, open_tab }
import ./helpers {
  Hold, Unplugged, bests, heard, lit_keys, no_points, open_card, perform, shifted, sigh_breath,
  sigh_mouth, sigh_pitch, status, whole_sigh,
}
import ./state/speaker { Loudspeaker }

with test_tabs, Loudspeaker = Unplugged {}

test "each part's best is kept after a reload, and the page adds nothing to it" {
  set_time_limit(120s)
  tab = open_tab("/")
  tab.click("Page plays Breath")
  perform(tab, sigh_pitch + shifted(sigh_mouth, 240))
  perform(tab, [])
  tab.reload()
  expect bests(tab, "Sigh") == "Breath 0, Pitch 100, Mouth 80"
  expect bests(tab, "Wow") == no_points
  expect tab.count(css(".earned")) == 1 and tab.count(css(".pitch.earned")) == 1
  expect tab.count(css(".alive")) == 0

  perform(tab, whole_sigh)
  expect tab.count(css(".confetti")) == 1 and tab.count(css(".alive .earned")) == 3
  tab.click("Try again")
  expect tab.count(css(".confetti")) == 0
}

test "a player can take another's key, and the two swap for good" {
  tab = open_tab("/")
  tab.click("Change keys")
  tab.click("Change Breath's “big”")
  tab.press("k")
  expect tab.texts(css(".notice"))
    == ["Breath's “big” is now K. It swapped keys with Pitch's “high”."]
  tab.click("Done")
  tab.reload()
  expect tab.texts(css(".keycap b")) == ["S", "D", "K", "H", "J", "F", "←", "↓", "→"]
  expect tab.texts(css(".breath .bar")) == ["K big", "D full", "S soft"]
  tab.key_down("k")
  expect lit_keys(tab) == ["big"]
}

test "two keys that have swapped score for their new players" {
  tab = open_tab("/")
  tab.click("Change keys")
  tab.click("Change Pitch's “high”")
  tab.press("down")
  tab.click("Done")
  expect tab.texts(css(".keycap b")) == ["S", "D", "F", "H", "J", "↓", "←", "K", "→"]
  pitch: List<Hold> = [("down", 0, 720), ("j", 720, 1440), ("h", 1440, 2160)]
  perform(tab, sigh_breath + pitch + [("k", 0, 1440), ("left", 1440, 2640)])
  expect status(tab) == "It's alive! 300 of 300 points."
}

test "the page's own keys can't be chosen, and the keys can be reset" {
  tab = open_tab("/")
  tab.click("Change keys")
  tab.click("Change Mouth's “oo”")
  tab.press("shift")
  expect tab.has_text(css(".notice"), "That one can't be played.")
  tab.press("space")
  tab.press("p")
  tab.press("q")
  expect tab.texts(css(".mouth .keycap b")) == ["P", "↓", "→"]
  tab.click("Reset")
  expect tab.texts(css(".mouth .keycap b")) == ["←", "↓", "→"]
}

test "opening a dialog stops the take, and lets go of the keys" {
  tab = open_tab("/")
  tab.click("Your turn")
  tab.key_down("f")
  tab.click("How to play")
  expect heard(tab) == "Not a sound"
  tab.key_up("f")
  tab.click("Got it")
  expect heard(tab) == "Not a sound" and status(tab).starts_with("One voice")
}

test "saved data that's damaged is ignored" {
  tab = open_tab("/")
  tab.store(:local, "keymap", `{"keys":[]}`)
  tab.store(:local, "trophies", `{"sigh":{"breath":900}}`)
  tab.reload()
  expect tab.texts(css(".breath .keycap b")) == ["S", "D", "F"]
  expect bests(tab, "Sigh") == no_points
}

test "points go to the card that was sung" {
  tab = open_card("Question")
  perform(tab, [("s", 0, 560), ("d", 560, 2000)])
  expect bests(tab, "Question") == "Breath 100, Pitch 0, Mouth 0"
  expect bests(tab, "Sigh") == no_points
}
