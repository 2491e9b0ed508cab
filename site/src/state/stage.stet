// What's happening on the stage, from one frame to the next.
import ../rules/keymap { Control }
import ../voice/body { Body }
import ./controls

// What the singer is being told to do, and how far its body has got with that.
pub live pose = controls.pose
pub var body = Body {}

pub fn press(control: Control) { controls.press(control) }

pub fn release(control: Control) { controls.release(control) }

task animate {
  var last_frame = await Window.next_frame()
  loop {
    now = await Window.next_frame()
    @body.follow(@pose, (now - last_frame) / 1000.0)
    last_frame = now
  }
}

// A key that's let go in another window is never reported.
task let_go_on_leaving {
  loop {
    await Window.wait_for(["blur"])
    controls.release_all()
  }
}
