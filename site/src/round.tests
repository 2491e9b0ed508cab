// Singing a card, and how it's judged and drawn.
import test_tabs { becomes_true, css, open_tab, wait }
import ./helpers {
  Hold, Unplugged, buttons, heard, ink_starts, open_card, pen_x, perform, play, points, scores,
  shifted, sigh_breath, sigh_mouth, sigh_pitch, status, stretched, whole_sigh, whole_sneeze,
}
import ./state/speaker { Loudspeaker }

with test_tabs, Loudspeaker = Unplugged {}

test "three people who sing the sigh together bring the puppet to life" {
  tab = open_tab("/")
  perform(tab, whole_sigh)
  expect status(tab) == "It's alive! 300 of 300 points."
  expect scores(tab)
    == ["Breath 100 of 100 On time", "Pitch 100 of 100 On time", "Mouth 100 of 100 On time"]
  expect tab.count(css(".mark.met")) == 11 and tab.count(css(".starred")) == 3
}

// This is the example in README.md.
test "a Mouth that's 200 ms late lagged, and gets no star" {
  tab = open_tab("/")
  perform(tab, sigh_breath + sigh_pitch + shifted(sigh_mouth, 200))
  expect status(tab) == "Nearly breathing. 284 of 300 points. Mouth lagged."
  expect scores(tab)
    == ["Breath 100 of 100 On time", "Pitch 100 of 100 On time", "Mouth 84 of 100 Lagged by 200 ms"]
  expect tab.count(css(".starred")) == 2 and tab.count(css(".mouth .starred")) == 0
  expect buttons(tab) == ["Listen", "Hear yours", "Next card", "Try again"]
}

test "the headline changes when the weakest part has 85 points, and when it has 60" {
  (let_go, mouth_points, headline): (Int, Text, Text) = each(
    (2200, "85", "It's alive!"),
    (2180, "84", "Nearly breathing."),
    (1560, "60", "Nearly breathing."),
    (1540, "59", "Still a little wooden."),
  )
  tab = open_tab("/")
  perform(tab, sigh_breath + sigh_pitch + [("down", 0, 1440), ("left", 1440, let_go)])
  expect points(tab) == ["100", "100", mouth_points] and status(tab).starts_with(headline)
}

test "the ribbons show who led and who lagged" {
  tab = open_tab("/")
  perform(tab, shifted(sigh_breath, -160) + sigh_pitch + shifted(sigh_mouth, 240))
  expect status(tab) == "Nearly breathing. 265 of 300 points. Breath led. Mouth lagged."
  expect scores(tab) == [
    "Breath 85 of 100 Led by 160 ms",
    "Pitch 100 of 100 On time",
    "Mouth 80 of 100 Lagged by 240 ms",
  ]
  expect tab.count(css(".starred")) == 2 and tab.count(css(".earned")) == 2
  expect tab.texts(css(".breath .mark.early")) == List.filled(4, "160 early")
  expect tab.texts(css(".mouth .mark.late")) == List.filled(3, "240 late")

  // The sheet is 30 + 144 + 14 ticks wide, and Mouth changed keys at ticks 12, 84 and 144.
  expect tab.attribute(css(".mouth .ink"), "d")
    == "M 22.34 50 H 59.44 C 60.64 50 60.64 83 61.84 83 H 92.55"
  expect tab.attribute(css(".mouth .mark:first-child"), "style") == "left: 15.96%; width: 6.38%;"
}

test "a player who's early and then late is said neither to have led nor to have lagged" {
  tab = open_tab("/")
  perform(tab, sigh_breath + sigh_pitch + [("down", -200, 1440), ("left", 1440, 2840)])
  expect tab.texts(css(".mouth .mark")) == ["200 early", "", "200 late"]

  // Mouth hits its 132 ticks and 3 more at each end, and misses the other 7 at each end.
  expect scores(tab)[2] == "Mouth 90 of 100 Early and late"
  expect status(tab) == "It's alive! 290 of 300 points."
}

test "a slower sigh is lined up, and loses nothing" {
  tab = open_tab("/")
  perform(tab, stretched(whole_sigh, 150))
  expect status(tab) == "It's alive! 300 of 300 points. You took 50% longer, which is fine."
  expect tab.attribute(css(".mouth .ink"), "d")
    == "M 17.05 50 H 56.75 C 57.95 50 57.95 83 59.15 83 H 92.05"
}

test "a pace that's 6% from the card's gets a remark, and one that's 4% from it doesn't" {
  (percent, remark): (Int, Text) = each(
    (104, ""),
    (96, ""),
    (106, " You took 6% longer, which is fine."),
    (94, " You took 6% less time, which is fine."),
  )
  tab = open_tab("/")
  perform(tab, stretched(whole_sigh, percent))
  expect status(tab) == "It's alive! 300 of 300 points.{remark}"
}

test "marks and crosses are drawn by the alignment too" {
  tab = open_tab("/")
  holds = [("f", 0, 720), ("s", 1440, 2640)] + sigh_pitch + shifted(sigh_mouth, 160)
  perform(tab, shifted(stretched(holds, 150), 400))

  // The sheet is 30 + 140 + 14 ticks wide. Breath missed tick 36, and Mouth came in 8 after tick 0.
  expect tab.attribute(css(".breath .missed"), "style") == "left: 35.87%;"
  expect tab.attribute(css(".mouth .mark:first-child"), "style") == "left: 16.3%; width: 4.35%;"
  expect tab.texts(css(".mouth .mark")) == List.filled(3, "240 late")
}

test "a slip of 60 ms is on time and free, and one of 80 ms is neither" {
  tab = open_tab("/")
  perform(tab, shifted(sigh_breath, -60) + sigh_pitch + shifted(sigh_mouth, 80))
  expect tab.count(css(".breath .mark.met")) == 4 and tab.count(css(".mouth .mark.late")) == 3
  expect scores(tab)[0] == "Breath 100 of 100 On time"
  expect scores(tab)[2] == "Mouth 97 of 100 Lagged by 80 ms"
}

test "every take's ribbons slide into place together, and only then get their marks" {
  tab = open_tab("/")
  for _ in 0..2 {
    // As it's sung, the sheet is 30 + 157 + 14 ticks wide, and the ribbons start at tick 25.
    play(tab, shifted(whole_sigh, 500))
    expect ink_starts(tab) == [27.36, 27.36, 27.36]
    expect becomes_true(1s, () => tab.is_visible("Try again"))
    expect ink_starts(tab).all(x => x.is_near(27.36, 0.1)) and tab.count(css(".mark")) == 0

    // Halfway, it's 30 + 144.5 + 14 wide, and they start at 12.5.
    wait(400ms)
    expect ink_starts(tab).all(x => x.is_near(22.55, 0.7)) and tab.count(css(".mark")) == 0

    wait(450ms)
    expect ink_starts(tab) == [17.05, 17.05, 17.05] and tab.count(css(".mark.met")) == 11
  }
}

test "a sneeze at half speed that starts half a second late is heard to its end" {
  tab = open_card("Sneeze")
  tab.set_frame_rate(10)
  perform(tab, shifted(stretched(whole_sneeze, 200), 500))
  expect status(tab) == "It's alive! 300 of 300 points. You took 100% longer, which is fine."
}

test "Space counts in from three, even after a click elsewhere, and silence earns nothing" {
  tab = open_tab("/")
  tab.click("Listen")
  tab.press("space")
  for count in ["3", "2", "1"] {
    wait(100ms)
    expect tab.texts(css(".count")) == [count]
    wait(500ms)
  }

  wait(100ms)
  expect tab.count(css(".count")) == 0 and status(tab).starts_with("Sing!")
  wait(4s)
  expect status(tab) == "Not a peep! 0 of 300 points."
  expect scores(tab)[0] == "Breath 0 of 100 Missed every cue"
  expect buttons(tab) == ["Listen", "Try again"]
}

test "Start over counts in again, and forgets what was sung" {
  tab = open_tab("/")
  play(tab, [("s", 0, 1000), ("h", 0, 1000)])
  expect buttons(tab).last() == "Start over"
  perform(tab, whole_sigh)
  expect status(tab) == "It's alive! 300 of 300 points."
}

test "a take that's interrupted isn't judged" {
  set_time_limit(120s)
  tab = open_tab("/")
  tab.click("Your turn")
  wait(2s)
  tab.key_down("f")
  wait(300ms)
  match each("escape", "card", "tempo", "listen", "leave") {
    "escape" => tab.press("escape")
    "card" => tab.click("Wow")
    "tempo" => tab.click("Slowly")
    "listen" => tab.click("Listen")
    else => {
      tab.hide()
      tab.show()
    }
  }

  tab.key_up("f")
  wait(4s)
  expect status(tab).starts_with("One voice") and scores(tab) == ["Breath", "Pitch", "Mouth"]
  expect tab.attribute(css(".breath .ink"), "d") == ""
}

test "a take can be heard again as it was sung, and the next card starts clean" {
  tab = open_tab("/")
  perform(tab, [("s", 500, 1500), ("right", 1000, 1500)])
  judged = status(tab)
  tab.click("Hear yours")
  wait(600ms)
  expect heard(tab) == "Just air"
  wait(500ms)
  expect heard(tab) == "A whispered “ee”"
  wait(400ms)
  expect heard(tab) == "Not a sound" and status(tab) == judged
  tab.click("Next card")
  expect tab.texts(css(".cue-card h2")) == ["A question Wh-y-y?"]
  expect scores(tab) == ["Breath", "Pitch", "Mouth"] and not tab.is_visible("Hear yours")
}

test "a wrong key is a missed cue, and empty seats get an offer of help" {
  tab = open_tab("/")
  perform(tab, [("f", 0, 720), ("s", 1440, 2640)])

  // Breath hits its 96 ticks, and is let off 3 at each end of the 36 that it left out.
  expect scores(tab)[0] == "Breath 76 of 100 On time, missed 1"
  expect tab.attribute(css(".breath .missed"), "style") == "left: 37.5%;"
  expect status(tab)
    == "Still a little wooden. 76 of 300 points. The page can play Pitch and Mouth for you."
}

test "a faster sigh loses nothing, even on a screen that draws four frames a second" {
  tab = open_tab("/")
  tab.set_frame_rate(4)
  perform(tab, stretched(whole_sigh, 50))
  expect status(tab) == "It's alive! 300 of 300 points. You took 50% less time, which is fine."
}

test "Space starts a take on arrival, after a dialog, and after its button has gone" {
  tab = open_tab("/")
  match each("arrival", "dialog", "gone") {
    "arrival" => {}
    "dialog" => {
      tab.click("How to play")
      tab.click("Got it")
    }
    else => {
      perform(tab, sigh_pitch)
      tab.press_in("Next card", "enter")
    }
  }

  tab.press("space")
  expect status(tab).starts_with("Get ready…")
}

// The sigh's sheet is 176 ticks wide. Its first bars start at 17.05%, and its second at 37.5%.
test "the line reaches each bar when it's due, in a demonstration and in a take" {
  tab = open_tab("/")
  (button, lead_in) = each(("Listen", 400ms), ("Your turn", 1800ms))
  tab.click(button)
  wait(lead_in)
  expect pen_x(tab).is_near(17.05, 0.6)
  wait(720ms)
  expect pen_x(tab).is_near(37.5, 0.6)
}

test "the line follows a replay at the pace that it was sung" {
  tab = open_tab("/")
  perform(tab, stretched(whole_sigh, 50))
  tab.click("Hear yours")
  wait(400ms + 370ms)
  expect pen_x(tab).is_near(37.5, 1.2)
}

test "changing the speed clears a verdict on the old example" {
  tab = open_tab("/")
  perform(tab, sigh_pitch)
  tab.click("Slowly")
  expect scores(tab) == ["Breath", "Pitch", "Mouth"]
}

test "when all three lag, they're named as a list" {
  tab = open_tab("/")

  // Each is 320 ms behind the other two at a different moment.
  breath: List<Hold> = [("f", 320, 720), ("d", 720, 1440), ("s", 1440, 2640)]
  pitch: List<Hold> = [("k", 0, 720), ("j", 720, 1760), ("h", 1760, 2160)]
  perform(tab, breath + pitch + [("down", 0, 1440), ("left", 1440, 2960)])

  // Each misses 13 ticks, out of 129, 108 and 148.
  expect status(tab) == "It's alive! 267 of 300 points. Breath, Pitch and Mouth lagged."
}
