// The little theater that the puppet stands in.
import ../rules/parts { Part, Pose, rest, step_name, still }
import ../state/speaker
import ../state/stage
import ../voice/body { Body }
import ./puppet { Puppet }

// Says in words what can be heard, which also teaches what each part adds.
fn caption(pose: Pose) -> Text {
  vowel = if pose.mouth == rest { "mm" } else { step_name(:mouth, pose.mouth) }
  match (pose.breath != rest, pose.pitch != rest, pose.mouth != rest) {
    (false, false, false) => "Not a sound"
    (false, _, _) => "No sound without Breath"
    (true, false, false) => "Just air"
    (true, false, true) => "A whispered “{vowel}”"
    (true, true, false) => "A {step_name(:pitch, pose.pitch)} hum"
    (true, true, true) => "A {step_name(:pitch, pose.pitch)} “{vowel}”, in full voice"
  }
}

// A take that earned all three stars leaves the puppet awake and smiling.
live is_alive = stage.verdict?.is_alive() else false

live body = if @is_alive and stage.act == :resting and stage.pose == still {
  Body { ..stage.body, life: 1.0, jaw: 0.7, smile: 1.0 }
} else {
  stage.body
}

pub view Theater() {
  <figure class="theater">
    <svg
      viewBox="-200 0 400 480"
      preserveAspectRatio="xMidYMax meet"
      role="img"
      aria-label="The puppet"
    >
      <defs>
        <radialGradient id="spotlight">
          <stop offset="0" stop-color="#ffcf8a" stop-opacity="0.75"/>
          <stop offset="1" stop-color="#ff9d6b" stop-opacity="0"/>
        </radialGradient>
      </defs>
      <ellipse cy="260" rx="230" ry="270" fill="url(#spotlight)" opacity={0.3 + 0.55 * @body.life}/>
      <rect class="floor" x="-1600" y="424" width="3200" height="400"/>
      <ellipse cy="446" rx="190" ry="26" fill="url(#spotlight)"/>
      <Puppet body={@body}/>
      <Song air={stage.body.air} life={stage.body.life}/>
    </svg>
    if @is_alive { <Confetti/> }
    <div class="curtain left"></div>
    <div class="curtain right"></div>
    <div class="valance"></div>
    // This appears during the first click, so it lies over the stage and moves no button.
    if speaker.is_unavailable {
      <p class="alert warning" role="alert">
        "This browser won't play the singer's voice here. You can still play by the ribbons."
      </p>
    }
    <figcaption>
      {caption(stage.pose)}
      if speaker.audible_pose != stage.pose { " (muted)" }
    </figcaption>
  </figure>
}

// Air drifts away from the puppet, and turns into notes as the voice comes alive.
view Song(air: F64, life: F64) {
  if air > 0.0 {
    <g class="song" transform="translate(70 240)" opacity={min(air * 2.0, 1.0)}>
      for i in 0..4 {
        <g class="drift" style.animation-delay="{-i * 400}ms">
          <circle cy={i % 2 * 18} r={5.0 + 7.0 * air} opacity={0.4 * (1.0 - life)}/>
          <path
            transform="translate(0 {i % 2 * 18})"
            d="M 0 0 a 7 5.5 0 1 0 3 4 V -13 q 7 1 9 8 q 2 -13 -12 -17 z"
            opacity={life}
          />
        </g>
      }
    </g>
  }
}

view Confetti() {
  <div class="confetti">
    for i in 0..36 {
      // These multipliers only scatter the pieces.
      <i
        class={Part.all[i % 3].name}
        style.left="{i * 37 % 100}%"
        style.animation-delay="{i * 173 % 1100}ms"
      ></i>
    }
  </div>
}
