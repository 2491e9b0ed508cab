// The keys that are being held down.
import ./keymap { Control }
import ./parts { Level, Part, Pose, Step, Trio, rest, trio }

// A key on the screen can be held by several fingers at once, and by the real key as well.
pub type Holder = keyboard | pointer(id: Int)

data Grip { step: Step, holder: Holder }

// Each player's keys are in the order that they were pressed.
pub type Hands { held: Trio<List<Grip>> }

pub fn Hands.new() -> Hands {
  claim every part: Part { result.level(part) == rest }
  claim every control: Control { not result.is_down(control) }

  Hands { held: Trio { breath: [], pitch: [], mouth: [] } }
}

spec fn Hands.is_held(self, control: Control, holder: Holder) -> Bool {
  @held.of(control.part).has(Grip { step: control.step, holder })
}

spec fn Hands.is_down(self, control: Control) -> Bool {
  @held.of(control.part).any(grip => grip.step == control.step)
}

// The newest key wins, so a player can roll from one to the next without a gap.
pub fn Hands.level(self, part: Part) -> Level {
  // A part sounds one of its own keys that's down, and rests only if none is.
  claim (result == rest) == (every step: Step { not @is_down(Control { part, step }) })
  claim if Step.of(result) is some(step) { @is_down(Control { part, step }) }

  @held.of(part).last()?.step else rest
}

pub fn Hands.pose(self) -> Pose {
  claim every part: Part { result.of(part) == @level(part) }

  trio(part => @level(part))
}

pub fn Hands.press(edit self, control: Control, holder: Holder) {
  claim @level(control.part) == control.step
  claim every part: Part {
    part == control.part or @level(part) == (old self).level(part)
  }

  // No other key goes down or comes up, for any holder, and the rest keep their order.
  claim every other: Control {
    every anyone: Holder {
      @is_held(other, anyone)
        == ((other, anyone) == (control, holder) or (old self).is_held(other, anyone))
    }
  }

  claim every part: Part {
    part == control.part or @held.of(part) == (old @held).of(part)
  }

  spec pressed = Grip { step: control.step, holder }
  claim @held.of(control.part)
    == (old @held).of(control.part).filter(grip => grip != pressed) + [pressed]

  @release(control, holder)
  @held.of(control.part).push(Grip { step: control.step, holder })
}

pub fn Hands.release(edit self, control: Control, holder: Holder) {
  // The key only sounds on if someone else is holding it too.
  claim if @level(control.part) == control.step {
    (old @held).of(control.part).any(grip => grip.step == control.step and grip.holder != holder)
  }

  claim every part: Part {
    part == control.part or @level(part) == (old self).level(part)
  }

  // No other key goes down or comes up, for any holder, and the rest keep their order.
  claim every other: Control {
    every anyone: Holder {
      @is_held(other, anyone)
        == ((other, anyone) != (control, holder) and (old self).is_held(other, anyone))
    }
  }

  claim every part: Part {
    part == control.part or @held.of(part) == (old @held).of(part)
  }

  spec released = Grip { step: control.step, holder }
  claim @held.of(control.part) == (old @held).of(control.part).filter(grip => grip != released)

  @held.of(control.part).retain(grip => grip != Grip { step: control.step, holder })
}
