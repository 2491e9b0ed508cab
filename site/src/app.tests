import test_tabs { css, open_tab, wait }
import ./helpers {
  Unplugged, heard, lit_keys, perform, scores, shifted, sigh_breath, sigh_mouth, sigh_pitch, status,
  whole_sigh,
}

with test_tabs, Loudspeaker = Unplugged {}

test "the voice fills out as each player joins in" {
  tab = open_tab("/")
  expect heard(tab) == "Not a sound"
  tab.key_down("down")
  expect heard(tab) == "No sound without Breath"
  tab.key_down("d")
  expect heard(tab) == "A whispered “ah”"
  tab.key_down("k")
  expect heard(tab) == "A high “ah”, in full voice"
  expect lit_keys(tab) == ["full", "high", "ah"]
  tab.key_up("down")
  expect heard(tab) == "A high hum"
  tab.key_up("k")
  expect heard(tab) == "Just air"
}

test "a key that repeats doesn't take over from a newer one" {
  tab = open_tab("/")
  tab.key_down("h")
  tab.key_down("j")
  tab.key_repeat("h")
  expect lit_keys(tab) == ["mid"]
}

test "three fingers can play the keys on the screen at once" {
  tab = open_tab("/")
  tab.finger_down("Breath: soft", 10.0, 10.0, finger: 1)
  tab.finger_down("Pitch: low", 10.0, 10.0, finger: 2)
  tab.finger_down("Mouth: ee", 10.0, 10.0, finger: 3)
  expect heard(tab) == "A low “ee”, in full voice"
  tab.finger_up(finger: 2)
  expect lit_keys(tab) == ["soft", "ee"]
  tab.cancel_touch()
  expect lit_keys(tab).is_empty()
}

test "leaving the tab lets go of every key" {
  tab = open_tab("/")
  tab.key_down("f")
  tab.hide()
  tab.show()
  expect heard(tab) == "Not a sound"
}

test "the puppet demonstrates the card, and the keys light up with it" {
  tab = open_tab("/")
  tab.click("Listen")
  wait(700ms)
  expect lit_keys(tab) == ["big", "high", "ah"]
  wait(720ms)
  expect lit_keys(tab) == ["full", "mid", "ah"]
  wait(1400ms)
  expect heard(tab) == "A whispered “oo”" and tab.count(css(".pen")) == 1
  wait(400ms)
  expect heard(tab) == "Not a sound" and tab.count(css(".pen")) == 0
}

test "the ribbons show the card's notes, with their keys" {
  tab = open_tab("/")
  tab.click("Gasp")
  expect tab.texts(css(".breath .bar")) == ["F big", "D full", "F big"]
  expect tab.texts(css(".pitch .bar")) == ["J mid", "K high"]
  expect tab.texts(css(".mouth .bar")) == ["↓ ah", "← oo"]

  // The sheet is 30 + 108 + 14 ticks wide, and this note is from tick 48 to 72 of the example.
  expect tab.attribute(css(".bar", text: "J mid"), "style")
    == "left: 51.32%; right: 32.89%; top: 50%;"
}

test "a slow demonstration lasts longer, and Escape stops it" {
  tab = open_tab("/")
  tab.click("Slowly")
  tab.click("Listen")
  wait(1420ms)
  expect lit_keys(tab) == ["big", "high", "ah"]
  tab.press("escape")
  expect heard(tab) == "Not a sound"
}

test "three people who sing the sigh together bring the puppet to life" {
  tab = open_tab("/")
  perform(tab, whole_sigh)
  expect status(tab) == "It's alive! 300 of 300 points."
  expect scores(tab)
    == ["Breath 100 of 100 On time", "Pitch 100 of 100 On time", "Mouth 100 of 100 On time"]
  expect tab.count(css(".mark.met")) == 11 and tab.count(css(".starred")) == 3
}

test "the ribbons show who led and who lagged" {
  tab = open_tab("/")
  perform(tab, shifted(sigh_breath, -160) + sigh_pitch + shifted(sigh_mouth, 240))
  expect status(tab) == "Nearly breathing. 265 of 300 points. Breath led. Mouth lagged."
  expect scores(tab) == [
    "Breath 85 of 100 Led by 160 ms",
    "Pitch 100 of 100 On time",
    "Mouth 80 of 100 Lagged by 240 ms",
  ]
  expect tab.texts(css(".breath .mark.early")) == List.filled(4, "160 early")
  expect tab.texts(css(".mouth .mark.late")) == List.filled(3, "240 late")

  // The sheet is 30 + 144 + 14 ticks wide, and Mouth changed keys at ticks 12, 84 and 144.
  expect tab.attribute(css(".mouth .ink"), "d")
    == "M 22.34 50 H 59.44 C 60.64 50 60.64 83 61.84 83 H 92.55"
  expect tab.attribute(css(".mouth .mark:first-child"), "style") == "left: 15.96%; width: 6.38%;"
}

test "a slower sigh is lined up, and loses nothing" {
  tab = open_tab("/")
  perform(tab, whole_sigh.map(((key, from, to)) => (key, from * 3 / 2, to * 3 / 2)))
  expect status(tab) == "It's alive! 300 of 300 points. You took 50% longer, which is fine."
  expect tab.attribute(css(".mouth .ink"), "d")
    == "M 17.05 50 H 56.75 C 57.95 50 57.95 83 59.15 83 H 92.05"
}

test "Space counts in from three, even after a click elsewhere, and silence earns nothing" {
  tab = open_tab("/")
  tab.click("Listen")
  tab.press("space")
  for count in ["3", "2", "1"] {
    wait(100ms)
    expect tab.texts(css(".count")) == [count]
    wait(500ms)
  }

  wait(100ms)
  expect tab.count(css(".count")) == 0 and status(tab).starts_with("Sing!")
  wait(4s)
  expect status(tab) == "Not a peep! 0 of 300 points."
  expect scores(tab)[0] == "Breath 0 of 100 Missed every cue"
}

test "a take that's interrupted isn't judged" {
  set_time_limit(120s)
  tab = open_tab("/")
  tab.click("Your turn")
  wait(2s)
  tab.key_down("f")
  wait(300ms)
  match each("escape", "card", "tempo", "listen", "leave") {
    "escape" => tab.press("escape")
    "card" => tab.click("Wow")
    "tempo" => tab.click("Slowly")
    "listen" => tab.click("Listen")
    else => {
      tab.hide()
      tab.show()
    }
  }

  tab.key_up("f")
  wait(4s)
  expect status(tab).starts_with("One voice") and scores(tab) == ["Breath", "Pitch", "Mouth"]
  expect tab.attribute(css(".breath .ink"), "d") == ""
}

test "the page fills two seats, and only the person earns points" {
  tab = open_tab("/")
  tab.click("Page plays Breath")
  tab.click("Page plays Mouth")
  expect scores(tab) == ["Breath Sung by the page", "Pitch", "Mouth Sung by the page"]

  // The S key is Breath's, so it does nothing.
  perform(tab, sigh_pitch + [("s", 0, 1000)])
  expect status(tab) == "Beautifully done. 100 of 100 points."
  judged: List<Text> = [
    "Breath The page: no points On time",
    "Pitch 100 of 100 On time",
    "Mouth The page: no points On time",
  ]
  expect scores(tab) == judged

  // Sitting down afterward doesn't claim what the page sang.
  tab.click("Person plays Breath")
  expect scores(tab) == judged and status(tab) == "Beautifully done. 100 of 100 points."
}

test "the page can fill every seat, for no points" {
  tab = open_tab("/")
  for part in ["Breath", "Pitch", "Mouth"] { tab.click("Page plays {part}") }
  perform(tab, [])
  expect status(tab) == "The page sang alone. It earns no points, so take a seat below."
  expect tab.count(css(".starred")) == 0
}

test "changing seats in the middle of a take drops it" {
  tab = open_tab("/")
  tab.click("Page plays Breath")
  tab.click("Your turn")
  wait(4s)
  expect heard(tab) == "Just air"
  tab.click("Person plays Breath")
  wait(4s)
  expect status(tab).starts_with("One voice")
}

test "between cards, the page joins in with a person, but not with its own keys" {
  tab = open_tab("/")
  tab.click("Page plays Breath")
  tab.click("Page plays Mouth")
  tab.key_down("f")
  expect heard(tab) == "Not a sound"
  tab.key_down("h")
  expect lit_keys(tab) == ["full", "low", "ah"]
}

test "a take can be heard again as it was sung, and the next card starts clean" {
  tab = open_tab("/")
  perform(tab, [("s", 500, 1500), ("right", 1000, 1500)])
  judged = status(tab)
  tab.click("Hear yours")
  wait(600ms)
  expect heard(tab) == "Just air"
  wait(500ms)
  expect heard(tab) == "A whispered “ee”"
  wait(400ms)
  expect heard(tab) == "Not a sound" and status(tab) == judged
  tab.click("Next card")
  expect tab.texts(css(".cue-card h2")) == ["A question Wh-y-y?"]
  expect scores(tab) == ["Breath", "Pitch", "Mouth"] and not tab.is_visible("Hear yours")
}

test "each part's best is kept after a reload, and the page adds nothing to it" {
  set_time_limit(120s)
  tab = open_tab("/")
  tab.click("Page plays Breath")
  perform(tab, sigh_pitch + shifted(sigh_mouth, 240))
  perform(tab, [])
  tab.reload()
  expect tab.attribute("Sigh", "data-tip") == "Best so far: Breath 0, Pitch 100, Mouth 80"
  expect tab.attribute("Wow", "data-tip") == "Best so far: Breath 0, Pitch 0, Mouth 0"
  expect tab.count(css(".earned")) == 1 and tab.count(css(".pitch.earned")) == 1
  expect tab.count(css(".alive")) == 0

  perform(tab, whole_sigh)
  expect tab.count(css(".confetti")) == 1 and tab.count(css(".alive .earned")) == 3
  tab.click("Try again")
  expect tab.count(css(".confetti")) == 0
}

test "a player can take another's key, and the two swap for good" {
  tab = open_tab("/")
  tab.click("Change keys")
  tab.click("Change Breath's “big”")
  tab.press("k")
  expect tab.texts(css(".notice"))
    == ["Breath's “big” is now K. It swapped keys with Pitch's “high”."]
  tab.click("Done")
  tab.reload()
  expect tab.texts(css(".keycap b")) == ["S", "D", "K", "H", "J", "F", "←", "↓", "→"]
  expect tab.texts(css(".breath .bar")) == ["K big", "D full", "S soft"]
  tab.key_down("k")
  expect lit_keys(tab) == ["big"]
}

test "the page's own keys can't be chosen, and the keys can be reset" {
  tab = open_tab("/")
  tab.click("Change keys")
  tab.click("Change Mouth's “oo”")
  tab.press("shift")
  expect tab.has_text(css(".notice"), "That one can't be played.")
  tab.press("space")
  tab.press("p")
  tab.press("q")
  expect tab.texts(css(".mouth .keycap b")) == ["P", "↓", "→"]
  tab.click("Reset")
  expect tab.texts(css(".mouth .keycap b")) == ["←", "↓", "→"]
}

test "opening a dialog stops the take, and lets go of the keys" {
  tab = open_tab("/")
  tab.click("Your turn")
  tab.key_down("f")
  tab.click("How to play")
  tab.key_up("f")
  tab.click("Got it")
  expect heard(tab) == "Not a sound" and status(tab).starts_with("One voice")
}

test "saved data that's damaged is ignored" {
  tab = open_tab("/")
  tab.store(:local, "keymap", `{"keys":[]}`)
  tab.store(:local, "trophies", `{"sigh":{"breath":900}}`)
  tab.reload()
  expect tab.texts(css(".breath .keycap b")) == ["S", "D", "F"]
  expect tab.attribute("Sigh", "data-tip") == "Best so far: Breath 0, Pitch 0, Mouth 0"
}

test "a wrong key is a missed cue, and empty seats get an offer of help" {
  tab = open_tab("/")
  perform(tab, [("f", 0, 720), ("s", 1440, 2640)])

  // Breath hits its 96 ticks, and is let off 3 at each end of the 36 that it left out.
  expect scores(tab)[0] == "Breath 76 of 100 On time, missed 1"
  expect tab.attribute(css(".breath .missed"), "style") == "left: 37.5%;"
  expect status(tab)
    == "Still a little wooden. 76 of 300 points. The page can play Pitch and Mouth for you."
}

test "a faster sigh loses nothing, even on a screen that draws four frames a second" {
  tab = open_tab("/")
  tab.set_frame_rate(4)
  perform(tab, whole_sigh.map(((key, from, to)) => (key, from / 2, to / 2)))
  expect status(tab) == "It's alive! 300 of 300 points. You took 50% less time, which is fine."
}

test "Space starts a take on arrival, after a dialog, and after its button has gone" {
  tab = open_tab("/")
  match each("arrival", "dialog", "gone") {
    "arrival" => {}
    "dialog" => {
      tab.click("How to play")
      tab.click("Got it")
    }
    else => {
      perform(tab, sigh_pitch)
      tab.press_in("Next card", "enter")
    }
  }

  tab.press("space")
  expect status(tab).starts_with("Get ready…")
}
