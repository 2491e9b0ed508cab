// The keys that are being held down.
import ./keymap { Control }
import ./parts { Level, Part, Pose, Step, Trio, rest, trio }

// Each player's keys are in the order that they were pressed.
pub type Hands { held: Trio<List<Step>> }

pub fn Hands.new() -> Hands {
  claim every part: Part { result.level(part) == rest }

  Hands { held: Trio { breath: [], pitch: [], mouth: [] } }
}

// The newest key wins, so a player can roll from one to the next without a gap.
pub fn Hands.level(self, part: Part) -> Level { @held.of(part).last() else rest }

pub fn Hands.pose(self) -> Pose {
  claim every part: Part { result.of(part) == @level(part) }

  trio(part => @level(part))
}

pub fn Hands.press(edit self, control: Control) {
  claim @level(control.part) == control.step
  claim every part: Part {
    part == control.part or @level(part) == (old self).level(part)
  }

  @release(control)
  @held.of(control.part).push(control.step)
}

pub fn Hands.release(edit self, control: Control) {
  claim @level(control.part) != control.step
  claim every part: Part {
    part == control.part or @level(part) == (old self).level(part)
  }

  @held.of(control.part).retain(step => step != control.step)
}
