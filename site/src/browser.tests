// The real loudspeaker, the mouse and the focus. These run in Chromium.
import test_tabs { css, open_tab, role, wait }
import ./rules/parts { Part, step_name, steps }

with test_tabs

test "the voice starts up, and keeps going through a count-in and a mute" {
  set_time_limit(120s)
  tab = open_tab("/")
  tab.click("Your turn")
  tab.key_down("f")
  wait(700ms)
  tab.click("Mute")
  wait(700ms)
  tab.click("Unmute")
  expect tab.count(role(:alert)) == 0
}

test "Slowly can be switched on and off again, by its switch, its label or the keyboard" {
  set_time_limit(120s)
  tab = open_tab("/")
  way = each("switch", "label", "keyboard")
  for is_slow in [true, false, true] {
    match way {
      "switch" => tab.click("Slowly")
      "label" => tab.click(css("label"))
      else => tab.press_in("Slowly", "space")
    }

    // The first bar starts 30 ticks into a sheet that's 242 ticks wide if it's slow, or else 176.
    style = tab.attribute(css(".bar", text: "F big"), "style") else panic("the bar has no style")
    expect style.contains(if is_slow { "left: 12.4%" } else { "left: 17.05%" })
    expect tab.is_checked("Slowly") == is_slow
    expect tab.is_focused(css("#sing")) == (way != "keyboard")
  }
}

test "nothing that's done at random breaks the page" {
  set_time_limit(180s)
  open_tab("/").run_random_steps(40)
}

test "Space starts a take while the mouse is holding a key on the screen" {
  set_time_limit(120s)
  tab = open_tab("/")
  tab.point_at("Breath: big", 10.0, 10.0)
  tab.pointer_down()
  tab.press("space")
  expect tab.texts(css(".count")) == ["3"]
  expect tab.attribute("Breath: big", "aria-pressed") == "true"
}

test "no key on the screen takes the focus from the main button, by either mouse button" {
  set_time_limit(120s)
  tab = open_tab("/")
  for part in Part.all {
    for step in steps {
      label = "{part.title}: {step_name(part, step)}"
      tab.point_at(label, 10.0, 10.0)
      tab.pointer_down()
      expect tab.is_focused(css("#sing"))
      tab.pointer_up()
      tab.right_click(label)
      expect tab.is_focused(css("#sing"))
    }
  }
}
