// The keys that are being held down.
import ./keymap { Control }
import ./parts { Level, Part, Pose, Step, Trio, rest, trio }

// Each player's keys are in the order that they were pressed.
pub type Hands { held: Trio<List<Step>> }

pub fn Hands.new() -> Hands {
  claim every part: Part { result.level(part) == rest }
  claim every control: Control { not result.is_down(control) }

  Hands { held: Trio { breath: [], pitch: [], mouth: [] } }
}

spec fn Hands.is_down(self, control: Control) -> Bool { @held.of(control.part).has(control.step) }

// The newest key wins, so a player can roll from one to the next without a gap.
pub fn Hands.level(self, part: Part) -> Level {
  // A part sounds one of its own keys that's down, and rests only if none is.
  claim (result == rest) == (every step: Step { not @is_down(Control { part, step }) })
  claim if Step.of(result) is some(step) { @is_down(Control { part, step }) }

  @held.of(part).last() else rest
}

pub fn Hands.pose(self) -> Pose {
  claim every part: Part { result.of(part) == @level(part) }

  trio(part => @level(part))
}

pub fn Hands.press(edit self, control: Control) {
  claim @level(control.part) == control.step
  claim every part: Part {
    part == control.part or @level(part) == (old self).level(part)
  }

  // No other key goes down or comes up, and the rest keep their order.
  claim every other: Control {
    @is_down(other) == (other == control or (old self).is_down(other))
  }

  claim every part: Part {
    part == control.part or @held.of(part) == (old @held).of(part)
  }

  claim @held.of(control.part)
    == (old @held).of(control.part).filter(step => step != control.step) + [control.step]

  @release(control)
  @held.of(control.part).push(control.step)
}

pub fn Hands.release(edit self, control: Control) {
  claim @level(control.part) != control.step
  claim every part: Part {
    part == control.part or @level(part) == (old self).level(part)
  }

  // No other key goes down or comes up, and the rest keep their order.
  claim every other: Control {
    @is_down(other) == (other != control and (old self).is_down(other))
  }

  claim every part: Part {
    part == control.part or @held.of(part) == (old @held).of(part)
  }

  claim @held.of(control.part) == (old @held).of(control.part).filter(step => step != control.step)

  @held.of(control.part).retain(step => step != control.step)
}
