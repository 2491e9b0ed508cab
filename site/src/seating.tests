// Giving seats to the page.
import test_tabs { css, open_tab, wait }
import ./helpers {
  Unplugged, heard, lit_keys, perform, scores, shifted, sigh_breath, sigh_mouth, sigh_pitch, status,
  stretched,
}
import ./rules/parts { Part, step_name, steps }
import ./state/speaker { Loudspeaker }

with test_tabs, Loudspeaker = Unplugged {}

test "the page fills two seats, and only the person earns points" {
  tab = open_tab("/")
  tab.click("Page plays Breath")
  tab.click("Page plays Mouth")
  expect scores(tab) == ["Breath Sung by the page", "Pitch", "Mouth Sung by the page"]

  // The S key is Breath's, so it does nothing.
  perform(tab, sigh_pitch + [("s", 0, 1000)])
  expect status(tab) == "Beautifully done. 100 of 100 points."
  judged: List<Text> = [
    "Breath The page: no points On time",
    "Pitch 100 of 100 On time",
    "Mouth The page: no points On time",
  ]
  expect scores(tab) == judged

  // Sitting down afterward doesn't claim what the page sang.
  tab.click("Person plays Breath")
  expect scores(tab) == judged and status(tab) == "Beautifully done. 100 of 100 points."
}

test "a seat's keys don't change what's heard while the page sings it" {
  tab = open_tab("/")
  tab.click("Page plays Breath")
  (button, expected): (Text, List<Text>) =
    each(("Your turn", ["big", "low"]), ("Listen", ["big", "high", "ah"]))
  tab.click(button)
  tab.key_down("s")
  tab.key_down("h")
  wait(if button == "Listen" { 700ms } else { 2100ms })
  expect lit_keys(tab) == expected
}

test "with Slowly on, the page's seats keep the slow card's time" {
  tab = open_tab("/")
  tab.click("Slowly")
  tab.click("Page plays Breath")
  tab.click("Page plays Mouth")
  perform(tab, stretched(sigh_pitch, 150))
  expect status(tab) == "Beautifully done. 100 of 100 points."
}

test "the page can fill every seat, for no points" {
  tab = open_tab("/")
  for part in ["Breath", "Pitch", "Mouth"] { tab.click("Page plays {part}") }
  perform(tab, [])
  expect status(tab) == "The page sang alone. It earns no points, so take a seat below."
  expect tab.count(css(".starred")) == 0
}

test "changing seats in the middle of a take drops it" {
  tab = open_tab("/")
  tab.click("Page plays Breath")
  tab.click("Your turn")
  wait(4s)
  expect heard(tab) == "Just air"
  tab.click("Person plays Breath")
  wait(4s)
  expect status(tab).starts_with("One voice")
}

test "between cards, the page joins in with a person, but not with its own keys" {
  tab = open_tab("/")
  tab.click("Page plays Breath")
  tab.click("Page plays Mouth")
  tab.key_down("f")
  expect heard(tab) == "Not a sound"
  tab.key_down("h")
  expect lit_keys(tab) == ["full", "low", "ah"]
}

test "choosing the player that a seat already has doesn't drop the take" {
  tab = open_tab("/")
  tab.click("Your turn")
  wait(2s)
  tab.click("Person plays Pitch")
  expect status(tab).starts_with("Sing!")
}

test "no button that leaves the seats, the card and the speed as they are drops a take" {
  tab = open_tab("/")
  tab.set_frame_rate(4)
  tab.click("Page plays Breath")
  tab.click("Your turn")
  for part in Part.all {
    tab.click("{if part == :breath { "Page" } else { "Person" }} plays {part.title}")
    for step in steps { tab.click("{part.title}: {step_name(part, step)}") }
  }

  for label in ["Mute", "Unmute"] { tab.click(label) }
  wait(8s)
  expect status(tab) == "Not a peep! 0 of 200 points."
}

test "two people who come in after the page's breath has run out earn nothing" {
  tab = open_tab("/")
  tab.click("Page plays Breath")
  perform(tab, shifted(sigh_pitch + sigh_mouth, 2800))
  expect status(tab) == "Still a little wooden. 0 of 200 points. Pitch and Mouth lagged."
  expect scores(tab) == [
    "Breath The page: no points On time",
    "Pitch 0 of 100 Lagged by 2800 ms",
    "Mouth 0 of 100 Lagged by 2800 ms",
  ]
  expect tab.count(css(".starred")) == 0 and tab.count(css(".earned")) == 0
}

test "two people who start late together lag behind the page" {
  tab = open_tab("/")
  tab.click("Page plays Mouth")
  perform(tab, shifted(sigh_breath + sigh_pitch, 400))
  expect status(tab) == "Still a little wooden. 99 of 200 points. Breath and Pitch lagged."
  expect scores(tab) == [
    "Breath 54 of 100 Lagged by 400 ms",
    "Pitch 45 of 100 Lagged by 400 ms",
    "Mouth The page: no points On time",
  ]
}

test "two people who slow down together lag behind the page, and aren't told that it's fine" {
  tab = open_tab("/")
  tab.click("Page plays Mouth")
  perform(tab, stretched(sigh_breath + sigh_pitch, 125))
  expect status(tab) == "Nearly breathing. 135 of 200 points. Breath and Pitch lagged."
  expect scores(tab) == [
    "Breath 69 of 100 Lagged by 300 ms",
    "Pitch 66 of 100 Lagged by 270 ms",
    "Mouth The page: no points On time",
  ]
}
