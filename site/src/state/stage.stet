// What's happening on the stage, from one frame to the next.
import ../rules/cards { Card, Tempo }
import ../rules/keymap { Control }
import ../rules/parts { Pose }
import ../rules/phrase { pose_at, tick_ms }
import ../voice/body { Body }
import ./controls

// While the stage is resting, the keys are free to play with.
pub type Act = resting | demonstrating

// A demonstration starts this many ticks early, so that eyes can get to the puppet.
const drawn_breath = 20

pub var card = Card.sigh
pub var tempo = Tempo.natural
pub var act = Act.resting
pub var body = Body {}

// These are in milliseconds, on the clock that frames and events share.
var now = 0.0
var tick_zero_at = 0.0

pub live example = @card.example(@tempo)

// How far the act has got, in ticks.
pub live position = ticks_at(@now)

// What the singer is being told to do.
pub live pose: Pose = match @act {
  :resting => controls.pose
  :demonstrating => pose_at(@example, whole(@position))
}

fn ticks_at(time: F64) -> F64 { (time - @tick_zero_at) / F64(tick_ms) }

fn whole(ticks: F64) -> Int { ticks.floor().to_int_clamped() }

fn begin(next: Act, from_tick: Int) {
  @act = next
  @tick_zero_at = @now - F64(from_tick * tick_ms)
}

pub fn demonstrate() { begin(:demonstrating, -drawn_breath) }

pub fn stop() { @act = :resting }

pub fn choose_card(chosen: Card) {
  @card = chosen
  demonstrate()
}

pub fn set_slow(is_slow: Bool) {
  @tempo = if is_slow { :slow } else { :natural }
  stop()
}

pub fn press(control: Control) { controls.press(control) }

pub fn release(control: Control) { controls.release(control) }

fn advance() {
  match @act {
    :resting => {}
    :demonstrating => if whole(@position) >= @example.size { stop() }
  }
}

task animate {
  loop {
    frame = await Window.next_frame()
    seconds = (frame - @now) / 1000.0
    @now = frame
    advance()
    @body.follow(@pose, seconds)
  }
}

// A key that's let go in another window is never reported, and a hidden tab gets no frames. Either
// would leave the singer stuck on one note.
task stop_on_leaving {
  loop {
    await Window.wait_for(["blur", "visibilitychange"])
    controls.release_all()
    stop()
  }
}
