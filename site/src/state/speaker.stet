// Plays the singer's voice, on the browser's audio thread.
import browser
import sound
import ../rules/parts { Pose, still }
import ../voice/synth { Synth }
import ./stage

// The browser converts from this to the device's own rate, which may be too low for the throat's
// upper resonances.
const sample_rate = 48_000

pub var is_muted = false

var audio: AudioContext? = none

// Each key and click tries to start the audio again, but its thread is only tried once.
var has_start_failed = false
var has_thread_failed = false

pub live is_unavailable = @has_start_failed or @has_thread_failed

pub live audible_pose: Pose = if @is_muted { still } else { stage.pose }

pub fn toggle_mute() { @is_muted = not @is_muted }

// A browser allows sound only after a key press, a click or a finger that lifts, so each calls
// this.
pub fn wake() { _ = Loudspeaker.switch_on() }

// Most tests fake this, since they run far faster without a real browser.
pub port Loudspeaker {
  switch_on()
}

pub data WebAudio {}

pub WebAudio is Loudspeaker {
  fn switch_on(self) { start_audio() }
}

action start_audio() {
  overlap if running

  if not window.supports("AudioContext") {
    @has_start_failed = true
    return
  }

  if @audio is none {
    @audio = AudioContext(latency_hint: :interactive, sample_rate: sample_rate) catch _ {
      @has_start_failed = true
      return
    }
  }

  context = @audio else return
  await context.resume() catch _ {
    @has_start_failed = true
    return
  }

  @has_start_failed = false
}

// Each beat of the count-in gets a short knock.
task knock {
  restart on stage.count

  context = @audio else return
  if stage.count is none or @is_muted { return }
  now = context.current_time
  tone = OscillatorNode(context, frequency: 880.0)
  volume = GainNode(context)
  volume.gain.set_value_at_time(0.2, now)
  volume.gain.exponential_ramp_to_value_at_time(0.001, now + 0.09)
  tone.connect(volume)
  volume.connect(context.destination)
  tone.start(now)
  tone.stop(now + 0.1)
}

task sing {
  run while @audio is not none

  context = @audio else return
  rate = context.sample_rate
  var (node, synth) = await sound.keep(context, () => Synth(rate), Synth.fill) else {
    @has_thread_failed = true
    return
  }

  node.connect(context.destination)
  loop {
    pose = @audible_pose
    await synth.run((edit it) => it.set_pose(pose))
    await until @audible_pose != pose
  }
}
