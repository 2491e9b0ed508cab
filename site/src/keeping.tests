// Keeping a draft, and playing the card that it becomes.
import test_tabs { BrowserTab, css, open_tab, wait }
import ./helpers {
  Hold, Unplugged, bars, bests, chosen_card, heard, hmm, in_unison, keep, kept_cards, lit_keys,
  perform, record, rough_hmm, status, whole_sigh,
}
import ./state/speaker { Loudspeaker }

with test_tabs, Loudspeaker = Unplugged {}

const no_points = "Breath 0, Pitch 0, Mouth 0"
const all_points = "Breath 100, Pitch 100, Mouth 100. It came alive!"

fn open_with_hmm() -> BrowserTab {
  tab = open_tab("/")
  record(tab, rough_hmm)
  keep(tab, "Hmm")
  tab
}

test "a kept card follows Sneeze, is chosen, and is played as the nine are" {
  tab = open_with_hmm()
  expect kept_cards(tab) == ["Hmm"] and chosen_card(tab) == "Hmm" and bars(tab) == hmm
  expect bests(tab, "Hmm") == no_points and tab.count(css(".earned")) == 0
  expect tab.is_focused(css("#sing")) and not tab.is_visible("Record again")

  perform(tab, hmm)
  expect status(tab) == "It's alive! 300 of 300 points."
  expect bests(tab, "Hmm") == all_points and bests(tab, "Sigh") == no_points

  tab.click("Page plays Mouth")
  perform(tab, hmm[..4])
  expect status(tab) == "Beautifully done. 200 of 200 points."

  tab.click("Slowly")
  expect bars(tab).map(bar => bar.2).max() == 2160
}

test "a flawed draft is refused, and stays" {
  tab = open_tab("/")
  duet = in_unison(0, 1200)[..2]
  (holds, refusal): (List<Hold>, Text) = each(
    ([], "That's too short for a card."),
    (in_unison(0, 980), "That's too short for a card."),
    (duet, "Mouth has nothing to sing."),
    (duet + [("down", 300, 900)], "Mouth never moves with anyone."),
  )
  record(tab, holds)
  tab.click("Keep")
  wait(2s)
  expect status(tab) == refusal and bars(tab) == holds and kept_cards(tab) == []

  record(tab, in_unison(0, 1000), button: "Record again")
  expect status(tab).starts_with("Here's your draft.")
  keep(tab, "Aah")
  expect kept_cards(tab) == ["Aah"]
}

test "a name that's taken, empty or too long is refused, and the draft stays" {
  tab = open_with_hmm()
  record(tab, in_unison(0, 1000))
  for (name, refusal) in [
    (" hmm ", "There's already a card called that."),
    ("   ", "Give it a name of 1 to 12 characters."),
    ("UH-OH", "There's already a card called that."),
    ("Thirteen long", "Give it a name of 1 to 12 characters."),
  ] {
    keep(tab, name)
    expect tab.texts(css("dialog [role=status]")) == [refusal]
    tab.click("Back")
    expect bars(tab) == in_unison(0, 1000) and kept_cards(tab) == ["Hmm"]
  }

  keep(tab, "<b>Hi</b>")
  expect kept_cards(tab) == ["Hmm", "<b>Hi</b>"] and tab.texts(css(".cue-card h2")) == ["<b>Hi</b>"]
}

test "typing a name makes no sound, and starts no count" {
  set_time_limit(120s)
  tab = open_tab("/")
  tab.set_frame_rate(10)
  record(tab, hmm)
  tab.click("Keep")
  tab.click("Name your card")
  for key in ["s", "a", "d", "space", "d", "j", "space", "k", "left", "right", "down"] {
    tab.key_down(key)
    wait(100ms)
    expect heard(tab) == "Not a sound" and lit_keys(tab) == [] and tab.count(css(".count")) == 0
    tab.key_up(key)
  }

  expect tab.value("Name your card") == "sad dj k"
  tab.press("enter")
  expect kept_cards(tab) == ["sad dj k"] and status(tab).starts_with("Listen…")
}

test "kept cards and their stars outlast a reload, and Next card goes through them" {
  tab = open_with_hmm()
  perform(tab, hmm)
  tab.click("Sigh")
  perform(tab, whole_sigh)
  tab.reload()
  expect bests(tab, "Hmm") == all_points and bests(tab, "Sigh") == all_points

  tab.click("Sneeze")
  for next in ["Hmm", "Sigh"] {
    perform(tab, in_unison(0, 500))
    tab.click("Next card")
    expect chosen_card(tab) == next
  }
}
