// The little theater that the puppet stands in.
import ../rules/parts { Pose, rest, step_name }
import ../state/stage
import ./puppet { Puppet }

// Says in words what can be heard, which also teaches what each part adds.
fn caption(pose: Pose) -> Text {
  vowel = if pose.mouth == rest { "mm" } else { step_name(:mouth, pose.mouth) }
  match (pose.breath != rest, pose.pitch != rest, pose.mouth != rest) {
    (false, false, false) => "Not a sound"
    (false, _, _) => "No sound without Breath"
    (true, false, false) => "Just air"
    (true, false, true) => "A whispered “{vowel}”"
    (true, true, false) => "A {step_name(:pitch, pose.pitch)} hum"
    (true, true, true) => "A {step_name(:pitch, pose.pitch)} “{vowel}”, in full voice"
  }
}

pub view Theater() {
  <figure class="theater">
    <svg viewBox="-200 0 400 480" role="img" aria-label="The puppet">
      <defs>
        <radialGradient id="spotlight">
          <stop offset="0" stop-color="#ffcf8a" stop-opacity="0.75"/>
          <stop offset="1" stop-color="#ff9d6b" stop-opacity="0"/>
        </radialGradient>
      </defs>
      <ellipse
        cy="260"
        rx="230"
        ry="270"
        fill="url(#spotlight)"
        opacity={0.3 + 0.55 * stage.body.life}
      />
      <rect class="floor" x="-600" y="424" width="1200" height="400"/>
      <ellipse cy="446" rx="190" ry="26" fill="url(#spotlight)"/>
      <Puppet body={stage.body}/>
      <Song air={stage.body.air} life={stage.body.life}/>
    </svg>
    <div class="curtain left"></div>
    <div class="curtain right"></div>
    <div class="valance"></div>
    <figcaption>{caption(stage.pose)}</figcaption>
  </figure>
}

// Air drifts away from the puppet, and turns into notes as the voice comes alive.
view Song(air: F64, life: F64) {
  if air > 0.0 {
    <g class="song" transform="translate(70 240)" opacity={min(air * 2.0, 1.0)}>
      for i in 0..4 {
        <g class="drift" style.animation-delay="{-i * 400}ms">
          <circle cy={i % 2 * 18} r={5.0 + 7.0 * air} opacity={0.4 * (1.0 - life)}/>
          <path
            transform="translate(0 {i % 2 * 18})"
            d="M 0 0 a 7 5.5 0 1 0 3 4 V -13 q 7 1 9 8 q 2 -13 -12 -17 z"
            opacity={life}
          />
        </g>
      }
    </g>
  }
}
