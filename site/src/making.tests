// Recording a card, and its draft.
import test_tabs { css, open_tab, wait }
import ./helpers {
  Hold, Unplugged, all_points, bars, bests, buttons, chosen_card, heard, hmm, in_unison, ink_starts,
  lit_keys, no_points, open_card, pen_x, perform, play, record, rough_hmm, scores, status,
  whole_sigh,
}
import ./state/speaker { Loudspeaker }

with test_tabs, Loudspeaker = Unplugged {}

test "a recording ends 1.2 seconds after its last key, and the puppet demonstrates its draft" {
  tab = open_tab("/")
  if each(false, true) { tab.click("Slowly") }
  play(tab, rough_hmm, button: "Make a card")
  wait(1160ms)
  expect status(tab).starts_with("Recording…") and bars(tab) == []
  wait(80ms)
  expect status(tab).starts_with("Here's your draft.") and bars(tab) == hmm
  wait(1000ms)
  expect lit_keys(tab) == ["big", "high", "ah"]
  wait(100ms)
  expect lit_keys(tab) == ["full", "low", "oo"]
  wait(800ms)
  expect heard(tab) == "Not a sound" and scores(tab) == ["Breath", "Pitch", "Mouth"]
  expect bests(tab, "Sigh") == no_points

  tab.click("Listen")
  wait(500ms)
  expect lit_keys(tab) == ["big", "high", "ah"]
}

test "a recording is counted in, sounds live, and grows its ribbons from the count of 1" {
  tab = open_tab("/")
  tab.click("Make a card")
  for key in ["s", "h", "left"] { tab.key_down(key) }
  for count in ["3", "2", "1"] {
    wait(100ms)
    expect tab.texts(css(".count")) == [count] and heard(tab) == "A low “oo”, in full voice"
    wait(500ms)
  }

  // The sheet is 30 + 150 + 14 ticks wide, and this is tick 97.
  wait(1350ms)
  expect ink_starts(tab) == [0.0, 0.0, 0.0] and pen_x(tab).is_near(50.0, 0.6)
  expect tab.attribute(css(".breath .ink"), "d") == "M 0 83 H 50"
}

test "moves that are nearly together are tidied, and a tap is lost" {
  tab = open_tab("/")
  breath: List<Hold> = [("s", 0, 600), ("d", 600, 1600)]
  mouth: List<Hold> = [("left", 0, 840), ("down", 840, 1600)]
  record(tab, breath + [("h", 0, 820), ("j", 820, 1600), ("k", 1100, 1200)] + mouth)
  expect bars(tab) == breath + [("h", 0, 600), ("j", 600, 1600)] + mouth
}

test "one person builds a card a seat at a time" {
  tab = open_tab("/")
  tab.click("Page plays Pitch")
  tab.click("Page plays Mouth")
  breath: List<Hold> = [("s", 0, 600), ("f", 600, 1400)]
  record(tab, breath)
  expect bars(tab) == breath + [("j", 0, 1400), ("down", 0, 1400)]

  tab.click("Page plays Breath")
  tab.click("Person plays Pitch")
  record(tab, [("h", 80, 680), ("k", 680, 1480)], button: "Record again")
  built = breath + [("h", 0, 600), ("k", 600, 1400), ("down", 0, 1400)]
  expect bars(tab) == built

  play(tab, [("j", 0, 1000)], button: "Record again")
  tab.press("escape")
  wait(4s)
  expect bars(tab) == built
}

test "keys that are never let go make a draft of 6 seconds" {
  tab = open_tab("/")
  tab.click("Make a card")
  wait(2800ms)
  for key in ["d", "j", "down"] { tab.key_down(key) }
  wait(5960ms)
  expect status(tab).starts_with("Recording…")
  wait(80ms)
  expect bars(tab) == in_unison(0, 6000)
}

test "a recording of nothing ends 3 seconds after the count" {
  tab = open_tab("/")
  tab.click("Make a card")
  wait(1800ms + 2960ms)
  expect status(tab).starts_with("Recording…")
  wait(80ms)
  expect status(tab).starts_with("Nothing was heard.") and bars(tab) == []
}

test "Record again replaces a draft, even if nobody sings" {
  tab = open_tab("/")
  record(tab, hmm)
  expect bars(tab) == hmm
  record(tab, [], button: "Record again")
  expect status(tab).starts_with("Nothing was heard.") and bars(tab) == []
}

test "whatever drops a take drops a recording, and leaves any earlier draft as it was" {
  set_time_limit(120s)
  tab = open_tab("/")
  if each(false, true) { record(tab, hmm) }
  before = bars(tab)
  for way in ["escape", "meta", "Cancel", "Listen", "Slowly", "seat", "dialog", "leave"] {
    play(tab, in_unison(0, 1000), button: "Make a card")
    match way {
      "escape" | "meta" => tab.press(way)
      "seat" => for player in ["Page", "Person"] { tab.click("{player} plays Mouth") }
      "Slowly" => for _ in 0..2 { tab.click("Slowly") }
      "dialog" => for button in ["How to play", "Got it"] { tab.click(button) }
      "leave" => {
        tab.hide()
        tab.show()
      }
      else => tab.click(way)
    }

    wait(2100ms)
    expect bars(tab) == before and not status(tab).starts_with("Recording…")
  }
}

test "Space records again, and a draft goes with Discard or when a card is chosen" {
  tab = open_card("Wow")
  record(tab, hmm)
  expect tab.texts(css(".cue-card h2")) == ["A new card"]
  expect tab.count(css(".deck [aria-pressed=true]")) == 0
  button = each("Discard", "Wow")
  if button == "Wow" {
    tab.press("space")
    wait(2s)
    expect status(tab).starts_with("Recording…")
  }

  tab.click(button)
  wait(4s)
  expect tab.texts(css(".cue-card h2")) == ["A long wow Wo-o-ow!"] and tab.is_visible("Your turn")
  expect tab.attribute("Wow", "aria-pressed") == "true"
}

test "after a draft is discarded, the card has its bests, but not the last take's scores" {
  tab = open_tab("/")
  perform(tab, whole_sigh)
  expect status(tab).starts_with("It's alive!")
  record(tab, hmm)
  tab.click("Discard")
  expect chosen_card(tab) == "Sigh" and bars(tab) == whole_sigh
  expect scores(tab) == ["Breath", "Pitch", "Mouth"] and buttons(tab).last() == "Your turn"
  expect bests(tab, "Sigh") == all_points
}

test "How to play tells how to make a card" {
  tab = open_tab("/")
  tab.click("How to play")
  expect tab.texts(css("dialog h3 + ol b")) == ["Make a card", "Record again", "Keep"]
}
