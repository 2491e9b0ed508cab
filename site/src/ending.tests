// When a take's result is shown.
import test_tabs { BrowserTab, css, wait }
import ./helpers {
  Hold, Unplugged, in_unison, open_card, open_kept, play, points, scores, shifted, sneeze_breath,
  sneeze_others, status, stretched, whole_sigh, whole_sneeze,
}
import ./state/speaker { Loudspeaker }

with test_tabs, Loudspeaker = Unplugged {}

const alive = "It's alive! 300 of 300 points."

const uh_oh: List<Hold> = [
  ("d", 0, 480), ("d", 880, 1360), ("s", 1360, 2080), ("k", 0, 480), ("j", 880, 2080),
  ("down", 0, 480), ("down", 880, 1360), ("left", 1360, 2080),
]

const waiting: List<Hold> = [("s", 0, 600), ("f", 4000, 5000), ("h", 0, 600), ("k", 4000, 5000)]
const waiting_mouth: List<Hold> = [("down", 0, 4000), ("right", 4000, 5000)]
const wait_for_it: List<Hold> = waiting + waiting_mouth

fn open_wait_for_it() -> BrowserTab { open_kept("Wait for it", wait_for_it) }

// The page is still listening just before `ms`, and has its result by the next frame.
fn expect_end(tab: BrowserTab, holds: [Hold], ms: Int) {
  play(tab, holds)
  last_up = holds.map(hold => hold.2).max() else panic("nothing was played")
  wait(Duration.from_ms(ms - last_up - 1))
  expect status(tab).starts_with("Sing!")
  wait(19ms)
  expect tab.is_visible("Try again")
}

test "an exact copy gets its result 0.8 seconds after its last key" {
  (label, holds, ms): (Text, List<Hold>, Int) =
    each(("Sneeze", whole_sneeze, 3520), ("Uh-oh", uh_oh, 2880), ("Sigh", whole_sigh, 3440))
  tab = open_card(label)
  expect_end(tab, holds, ms)
  expect status(tab) == alive
}

test "so does one with Slowly" {
  tab = open_card("Sneeze")
  tab.click("Slowly")
  expect_end(tab, stretched(whole_sneeze, 150), 4880)
  expect status(tab) == alive
}

test "so does a copy of a kept card with a long rest, even if it's late and slow" {
  tab = open_wait_for_it()
  expect_end(tab, wait_for_it, 5800)
  expect status(tab) == alive
  expect_end(tab, shifted(stretched(wait_for_it, 150), 500), 8800)
  expect status(tab).starts_with(alive)
}

test "the result waits for someone who lags" {
  tab = open_wait_for_it()
  expect_end(tab, waiting + shifted(waiting_mouth, 200), 6000)
  expect scores(tab)[2] == "Mouth 91 of 100 Lagged by 200 ms"
}

test "the page's rests don't hold up the result" {
  tab = open_wait_for_it()
  tab.click("Page plays Breath")
  tab.click("Page plays Pitch")
  expect_end(tab, waiting_mouth, 5800)
  expect status(tab).contains("100 of 100 points.")
}

test "the page's keys count toward the silence" {
  tab = open_wait_for_it()
  tab.click("Page plays Mouth")
  expect_end(tab, stretched(waiting, 80), 5800)
}

test "a wrong key in the middle doesn't hold up the result" {
  tab = open_card("Sneeze")
  expect_end(tab, [("s", 0, 480), ("s", 880, 1360), ("f", 1840, 2720)] + sneeze_others, 3520)
  expect points(tab) == ["73", "100", "100"]
}

test "a key that goes down within the 0.8 seconds is part of the take" {
  tab = open_card("Sneeze")
  expect_end(tab, whole_sneeze + [("left", 3200, 3400)], 4200)
  expect points(tab) == ["100", "100", "91"]
}

test "a copy at double speed ends no sooner than any take can" {
  tab = open_card("Sneeze")
  expect_end(tab, stretched(whole_sneeze, 50), 3120)
  expect status(tab).starts_with(alive)
}

test "a take gets the longer wait if someone never plays their last note" {
  tab = open_card("Sneeze")
  expect_end(tab, sneeze_breath[..2] + sneeze_others, 4720)
}

test "so does one in which someone ends on a wrong key" {
  tab = open_card("Sneeze")
  expect_end(tab, sneeze_breath[..2] + [("d", 1840, 2720)] + sneeze_others, 4720)
  expect points(tab) == ["52", "100", "100"]
  expect tab.texts(css(".breath .timing")) == ["On time, missed 2"]
}

const latecomer: List<Hold> = [
  ("d", 1000, 2000), ("d", 3000, 3600), ("j", 0, 2000), ("down", 0, 2000),
]

// Breath's last note could also be the first of a fresh copy, so this gets the longer wait.
test "an exact copy is heard out after a false start in its opening rest" {
  (tap, breath_points): (Hold, Text) = each((("s", 500, 700), "91"), (("d", 0, 300), "88"))
  tab = open_kept("Latecomer", latecomer)
  expect_end(tab, stretched(latecomer, 150) + [tap], 7800)
  expect points(tab) == [breath_points, "100", "100"]
}

// The last keys are the first ones again.
const out_and_back: List<Hold> = [
  ("d", 0, 600), ("f", 600, 1200), ("d", 2200, 2800), ("j", 0, 600), ("k", 600, 1200),
  ("j", 2200, 2800), ("down", 0, 600), ("right", 600, 1200), ("down", 2200, 2800),
]

test "a good copy is heard out after a false start, on other keys or on its first ones" {
  tapped: List<Text> = each(["s", "h", "left"], ["d", "j", "down"])
  rough: List<Hold> = [("f", 1500, 2300), ("k", 1500, 2300), ("right", 1500, 2300)]
    + in_unison(1000, 1500)
    + in_unison(3300, 3900)
  tab = open_kept("Out and back", out_and_back)
  expect_end(tab, tapped.map(key => (key, 0, 200)) + rough, 4700)
  expect tab.texts(css(".timing")) == List.filled(3, "On time")
  expect tab.count(css(".missed")) == 0
}
