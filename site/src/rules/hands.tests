test "the newest key wins, and letting it go returns to the one that's still held" {
  var hands = Hands()
  hands.press(Control { part: :pitch, step: 3 }, :keyboard)
  hands.press(Control { part: :mouth, step: 2 }, :keyboard)
  hands.press(Control { part: :pitch, step: 1 }, :keyboard)
  expect hands.pose() == Trio { breath: 0, pitch: 1, mouth: 2 }
  hands.release(Control { part: :pitch, step: 1 }, :keyboard)
  expect hands.pose() == Trio { breath: 0, pitch: 3, mouth: 2 }
}

test "a key that's pressed twice only has to be let go once" (control: Control) {
  var hands = Hands()
  hands.press(control, :keyboard)
  hands.press(control, :keyboard)
  hands.release(control, :keyboard)
  expect hands == Hands()
}

test "a player's older key outlasts whatever the others do" {
  var hands = Hands()
  hands.press(Control { part: :breath, step: 1 }, :keyboard)
  hands.press(Control { part: :breath, step: 2 }, :keyboard)
  hands.press(Control { part: :pitch, step: 1 }, :keyboard)
  hands.release(Control { part: :pitch, step: 1 }, :keyboard)
  hands.release(Control { part: :breath, step: 2 }, :keyboard)
  expect hands.pose() == Trio { breath: 1, pitch: 0, mouth: 0 }
}

test "three people's keys, in any order, agree with a log of them" (log: List<(Control, Bool)>) {
  var hands = Hands()
  for i, (control, is_press) in log {
    if is_press { hands.press(control, :keyboard) } else { hands.release(control, :keyboard) }

    // A part sounds its latest press that hasn't been followed by a release of the same key.
    var expected: Pose = Trio { breath: 0, pitch: 0, mouth: 0 }
    for at, (key, went_down) in log[..i + 1] {
      if went_down and not log[at..i + 1].has((key, false)) { expected.of(key.part) = key.step }
    }

    expect hands.pose() == expected
  }
}
