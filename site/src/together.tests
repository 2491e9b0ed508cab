// Three people, who lead or lag only against each other.
import test_tabs { BrowserTab, css, open_tab }
import ./helpers {
  Hold, Unplugged, bests, open_card, open_kept, perform, scores, shifted, sigh_breath, sigh_mouth,
  sigh_pitch, status, stretched, whole_sigh,
}
import ./state/speaker { Loudspeaker }

with test_tabs, Loudspeaker = Unplugged {}

// The three parts of the question, with its last note held for 600 ms too long.
const long_breath: List<Hold> = [("s", 0, 560), ("d", 560, 2600)]
const long_pitch: List<Hold> = [("j", 0, 560), ("h", 560, 1280), ("k", 1280, 2600)]
const long_mouth: List<Hold> = [("left", 0, 560), ("down", 560, 1280), ("right", 1280, 2600)]

fn sing_question(holds: [Hold]) -> BrowserTab {
  tab = open_card("Question")
  perform(tab, holds)
  tab
}

test "three people choose their own start and pace" {
  tab = open_tab("/")
  perform(tab, shifted(stretched(whole_sigh, 125), 1000))
  expect status(tab) == "It's alive! 300 of 300 points. You took 26% longer, which is fine."
  expect tab.texts(css(".timing")) == List.filled(3, "On time")
}

test "two who are late together outvote a third who keeps to the card" {
  tab = open_tab("/")
  perform(tab, shifted(sigh_breath + sigh_pitch, 300) + sigh_mouth)
  expect status(tab) == "Nearly breathing. 275 of 300 points. Mouth led."
  expect scores(tab)
    == ["Breath 100 of 100 On time", "Pitch 100 of 100 On time", "Mouth 75 of 100 Led by 300 ms"]
}

test "three who hold a note too long together are on time, and the marks still follow the card" {
  tab = sing_question(long_breath + long_pitch + long_mouth)
  expect status(tab)
    == "It's alive! 269 of 300 points. Together, but off the card's rhythm. You took 28% longer, which is fine."
  expect scores(tab)
    == ["Breath 97 of 100 On time", "Pitch 86 of 100 On time", "Mouth 86 of 100 On time"]
  expect tab.texts(css(".pitch .mark small")) == ["140 early", "340 early"]
}

test "if one of them is also behind the others, that one alone is named" {
  tab = sing_question(long_breath + long_pitch + shifted(long_mouth, 200))
  expect status(tab)
    == "It's alive! 269 of 300 points. Mouth lagged. You took 30% longer, which is fine."
  expect tab.texts(css(".timing")) == ["On time", "On time", "Lagged by 150 ms"]
}

test "someone whose friends never touch a key is measured against the card" {
  expect scores(sing_question(long_pitch)) == [
    "Breath 0 of 100 Missed every cue",
    "Pitch 79 of 100 Lagged by 150 ms",
    "Mouth 0 of 100 Missed every cue",
  ]
}

test "two who move together beside a silent seat are on time, and nothing is said about rhythm" {
  tab = sing_question(long_pitch + long_mouth)
  expect scores(tab)
    == ["Breath 0 of 100 Missed every cue", "Pitch 79 of 100 On time", "Mouth 79 of 100 On time"]
  expect status(tab)
    == "Still a little wooden. 158 of 300 points. The page can play Breath for you."
}

test "a cue that only one player has counts against the card's rhythm, and not against them" {
  tab = open_tab("/")

  // Pitch should stop before the others, but all three hold on until 3300.
  perform(
    tab,
    whole_sigh.map(((key, from, to)) => (key, from, if from == 1440 { 3300 } else { to })),
  )
  expect status(tab) == "Nearly breathing. 229 of 300 points. Together, but off the card's rhythm."
}

test "three who come in together didn't lead, just because two of them lift a key and press again" {
  tab = open_card("Laugh")

  // Pitch and Mouth let go along with Breath at 520, though they should have held on.
  breath: List<Hold> = [("f", 0, 520), ("f", 1060, 1480), ("d", 1780, 2280)]
  pitch: List<Hold> = [("k", 0, 520), ("k", 540, 960), ("j", 1060, 1780), ("h", 1780, 2280)]
  mouth: List<Hold> = [
    ("right", 0, 520), ("right", 540, 960), ("down", 1060, 1780), ("left", 1780, 2280),
  ]
  perform(tab, breath + pitch + mouth)
  expect tab.texts(css(".timing")) == List.filled(3, "On time")
}

// Breath's note is over before Pitch's begins, so a change of pace could hide Breath's lag.
const relay_breath: List<Hold> = [("s", 0, 1000)]
const relay_others: List<Hold> = [("j", 2000, 3500), ("right", 0, 1000), ("down", 1000, 3500)]

test "on a kept card, the one who lags is named, whenever the take starts" {
  tab = open_kept("Relay", relay_breath + relay_others)
  perform(tab, shifted(shifted(relay_breath, 300) + relay_others, each(0, 500)))
  expect status(tab) == "Nearly breathing. 261 of 300 points. Breath lagged."
  expect scores(tab)
    == ["Breath 61 of 100 Lagged by 300 ms", "Pitch 100 of 100 On time", "Mouth 100 of 100 On time"]
  expect bests(tab, "Relay") == "Breath 61, Pitch 100, Mouth 100"
  expect tab.count(css(".breath .starred")) == 0
}

test "two who are exact keep their stars, though the third lags into their note" {
  others: List<Hold> = [("j", 500, 1000), ("right", 500, 1000)]
  tab = open_kept("Handover", [("s", 0, 500)] + others)
  perform(tab, [("s", 300, 800)] + others)
  expect scores(tab)
    == ["Breath 35 of 100 Lagged by 300 ms", "Pitch 100 of 100 On time", "Mouth 100 of 100 On time"]
  expect tab.count(css(".pitch .starred, .mouth .starred")) == 2
}

// The wrong key is the one that comes next, so it's held for two notes.
test "a wrong key that goes down on time is missed, and didn't lead" {
  (holds, row, score, headline): (List<Hold>, Int, Text, Text) = each(
    (
      sigh_breath + sigh_pitch + [("left", 0, 2640)],
      2,
      "Mouth 47 of 100 On time, missed 2",
      "Still a little wooden. 247",
    ),
    (
      [("d", 0, 1440), ("s", 1440, 2640)] + sigh_pitch + sigh_mouth,
      0,
      "Breath 75 of 100 On time, missed 2",
      "Nearly breathing. 275",
    ),
  )
  tab = open_tab("/")
  perform(tab, holds)
  expect scores(tab)[row] == score
  expect status(tab) == "{headline} of 300 points."
}

test "the right keys led, even if one goes down just when the one before it was due" {
  breath: List<Hold> = [("f", 0, 560), ("d", 960, 1440), ("f", 1440, 2160)]
  mouth: List<Hold> = [("down", 0, 960), ("left", 960, 2160)]
  tab = open_card("Gasp")
  perform(tab, breath + mouth + [("j", 480, 960), ("k", 960, 1680)])
  expect scores(tab)
    == ["Breath 100 of 100 On time", "Pitch 22 of 100 Led by 480 ms", "Mouth 100 of 100 On time"]
}
