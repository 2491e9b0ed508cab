// Keeping a draft, and playing the card that it becomes.
import test_tabs { BrowserTab, css, open_tab, role, wait }
import ./helpers {
  Hold, Unplugged, all_points, bars, bests, chosen_card, heard, hmm, in_unison, keep, kept_cards,
  lit_keys, no_points, perform, play, record, rough_hmm, status, store_card, whole_sigh,
}
import ./state/speaker { Loudspeaker }

with test_tabs, Loudspeaker = Unplugged {}

fn open_with_hmm() -> BrowserTab {
  tab = open_tab("/")
  record(tab, rough_hmm)
  keep(tab, "Hmm")
  tab
}

test "a kept card follows Sneeze, is chosen, and is played as the nine are" {
  tab = open_with_hmm()
  expect kept_cards(tab) == ["Hmm"] and chosen_card(tab) == "Hmm" and bars(tab) == hmm
  expect bests(tab, "Hmm") == no_points and tab.count(css(".earned")) == 0
  expect tab.is_focused(css("#sing")) and not tab.is_visible("Record again")

  perform(tab, hmm)
  expect status(tab) == "It's alive! 300 of 300 points."
  expect bests(tab, "Hmm") == all_points and bests(tab, "Sigh") == no_points

  tab.click("Page plays Mouth")
  perform(tab, hmm[..4])
  expect status(tab) == "Beautifully done. 200 of 200 points."

  tab.click("Slowly")
  expect bars(tab).map(bar => bar.2).max() == 2160
}

test "a flawed draft is refused, and stays" {
  tab = open_tab("/")
  duet = in_unison(0, 1200)[..2]
  (holds, refusal): (List<Hold>, Text) = each(
    ([], "That's too short for a card."),
    (in_unison(0, 980), "That's too short for a card."),
    (duet, "Mouth has nothing to sing."),
    (duet + [("down", 300, 900)], "Mouth never moves with anyone."),
  )
  record(tab, holds)
  tab.click("Keep")
  wait(2s)
  expect status(tab) == refusal and bars(tab) == holds and kept_cards(tab) == []

  record(tab, in_unison(0, 1000), button: "Record again")
  expect status(tab).starts_with("Here's your draft.")
  keep(tab, "Aah")
  expect kept_cards(tab) == ["Aah"]
}

test "a name that's taken, empty or too long is refused, and the draft stays" {
  tab = open_with_hmm()
  record(tab, in_unison(0, 1000))
  for (name, refusal) in [
    (" hmm ", "There's already a card called that."),
    ("   ", "Give it a name of 1 to 12 characters."),
    ("UH-OH", "There's already a card called that."),
    ("Thirteen long", "Give it a name of 1 to 12 characters."),
  ] {
    keep(tab, name)
    expect tab.texts(css("dialog [role=status]")) == [refusal]
    tab.click("Back")
    expect bars(tab) == in_unison(0, 1000) and kept_cards(tab) == ["Hmm"]
  }

  keep(tab, "<b>Hi</b>")
  expect kept_cards(tab) == ["Hmm", "<b>Hi</b>"] and tab.texts(css(".cue-card h2")) == ["<b>Hi</b>"]
}

test "typing a name makes no sound, and starts no count" {
  set_time_limit(120s)
  tab = open_tab("/")
  tab.set_frame_rate(10)
  record(tab, hmm)
  tab.click("Keep")
  tab.click("Name your card")
  for key in ["s", "a", "d", "space", "d", "j", "space", "k", "left", "right", "down"] {
    tab.key_down(key)
    wait(100ms)
    expect heard(tab) == "Not a sound" and lit_keys(tab) == [] and tab.count(css(".count")) == 0
    tab.key_up(key)
  }

  expect tab.value("Name your card") == "sad dj k"
  tab.press("enter")
  expect kept_cards(tab) == ["sad dj k"] and status(tab).starts_with("Listen…")
}

test "kept cards and their stars outlast a reload, and Next card goes through them" {
  tab = open_with_hmm()
  perform(tab, hmm)
  tab.click("Sigh")
  perform(tab, whole_sigh)
  tab.reload()
  expect bests(tab, "Hmm") == all_points and bests(tab, "Sigh") == all_points

  tab.click("Sneeze")
  for next in ["Hmm", "Sigh"] {
    perform(tab, in_unison(0, 500))
    tab.click("Next card")
    expect chosen_card(tab) == next
  }
}

fn delete_chosen(tab: BrowserTab) {
  tab.click("Delete card")
  tab.click("Delete")
}

test "a card is deleted with its bests, after a question, and no other card is touched" {
  tab = open_with_hmm()
  perform(tab, hmm)
  record(tab, in_unison(0, 1000))
  keep(tab, "Aah")
  perform(tab, in_unison(0, 1000)[..1])
  tab.click("Sigh")
  perform(tab, whole_sigh)
  expect not tab.is_visible("Delete card")
  others = (tab.stored(:local, "trophies"), bests(tab, "Aah"))

  tab.click("Hmm")
  tab.click("Your turn")
  tab.click("Delete card")
  expect tab.is_visible("Delete “Hmm”?") and status(tab).starts_with("One voice")
  tab.click("Cancel")
  expect bests(tab, "Hmm") == all_points and tab.is_focused(css("#sing"))

  delete_chosen(tab)
  expect kept_cards(tab) == ["Aah"] and chosen_card(tab) == "Sigh"
  expect bests(tab, "Sigh") == all_points and tab.is_focused(css("#sing"))

  record(tab, hmm)
  keep(tab, "Hmm")
  tab.reload()
  expect kept_cards(tab) == ["Aah", "Hmm"] and bests(tab, "Hmm") == no_points
  expect (tab.stored(:local, "trophies"), bests(tab, "Aah")) == others
  tab.click("Aah")
  expect bars(tab) == in_unison(0, 1000) and others.1 == "Breath 100, Pitch 0, Mouth 0"
}

test "a damaged card is left out, and harms no other" {
  tab = open_tab("/")
  for number, name in ["One", "Two", "Three"] { store_card(tab, number, name) }
  saved = (tab.stored_file("cards/1") else panic("it was just stored")).text()
  tab.store(:local, "trophies", `{"sigh":{"breath":90}}`)
  damaged: Text = each(
    saved.first_bytes(100),
    "",
    saved.replace(`"mouth":2`, `"mouth":0`),
    saved.replace(`"pitch":90`, `"pitch":900`),
  )
  tab.store_file("cards/1", damaged.bytes)
  tab.reload()
  expect kept_cards(tab) == ["One", "Three"]
  expect bests(tab, "Three") == "Breath 0, Pitch 90, Mouth 0"
  expect bests(tab, "Sigh") == "Breath 90, Pitch 0, Mouth 0"

  record(tab, hmm)
  keep(tab, "Two")
  expect kept_cards(tab) == ["One", "Three", "Two"]
}

test "a deck with twelve kept cards is full, until one is deleted" {
  tab = open_tab("/")
  for number in 0..11 { store_card(tab, number, "Card {number}") }
  record(tab, hmm)
  keep(tab, "Hmm")
  tab.click("Make a card")
  expect status(tab) == "The deck is full. Delete a card first." and tab.count(css(".count")) == 0

  delete_chosen(tab)
  tab.click("Make a card")
  expect status(tab).starts_with("Get ready…")
}

test "two tabs that are making cards at once keep both, but not a namesake or a thirteenth" {
  (first, second) = (open_tab("/"), open_tab("/"))
  kept_already = each(0, 11)
  for number in 0..kept_already { store_card(first, number, "Card {number}") }
  second.reload()
  record(first, hmm)
  record(second, in_unison(0, 1000))
  keep(first, "Hmm")
  keep(second, "hmm")
  expect second.texts(css("dialog [role=status]")) == ["There's already a card called that."]

  second.type("Name your card", "Aah")
  second.click("Keep it")
  if kept_already == 11 {
    expect second.texts(css("dialog [role=status]")) == ["The deck is full. Delete a card first."]
  } else {
    expect kept_cards(first) == ["Hmm", "Aah"] and kept_cards(second) == ["Hmm", "Aah"]
  }
}

test "a card that another tab deletes takes its take with it, but not a recording" {
  first = open_with_hmm()
  second = open_tab("/")
  second.click("Hmm")
  button = each("Your turn", "Make a card")
  play(second, hmm, button: button)
  delete_chosen(first)
  wait(3s)
  expect second.is_visible("Record again") == (button == "Make a card")
  if button == "Make a card" { second.click("Discard") }
  expect chosen_card(second) == "Sigh" and bests(second, "Sigh") == no_points
  expect kept_cards(first) == [] and kept_cards(second) == []
}

test "a card that the browser won't save can still be played, and the page says so" {
  tab = open_tab("/")
  record(tab, hmm)
  tab.set_storage_full(true)
  keep(tab, "Hmm")
  perform(tab, hmm)
  expect bests(tab, "Hmm") == all_points and tab.count(role(:alert)) == 1
}
