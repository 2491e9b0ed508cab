// The singer: a puppet with a bellows for Breath, a neck for Pitch and a pair of lips for Mouth.
import ../voice/body { Body }

// The puppet is drawn around x = 0, and stands on a base whose top is at this height.
const base_y = 404.0

pub view Puppet(body: Body) {
  live shoulder_y = base_y - 108.0 + 30.0 * body.air
  live neck_length = 16.0 + body.tone * (14.0 + 50.0 * body.height)
  live head_y = @shoulder_y - @neck_length - 62.0

  // A puppet's head lolls until all three strings are taut.
  live tilt = -9.0 * (1.0 - body.life) + 3.0 * body.life
  live hand_y = @shoulder_y + 84.0 - 50.0 * body.air - 50.0 * body.life
  live hand_x = 84.0 + 26.0 * body.air + 12.0 * body.life

  <ellipse class="shadow" cy="446" rx="104" ry="12"/>
  <String kind="breath" from_x={-104.0} x={-@hand_x} y={@hand_y} pull={body.air}/>
  <String kind="pitch" from_x={0.0} x={0.0} y={@head_y - 60.0} pull={body.tone}/>
  <String kind="mouth" from_x={104.0} x={54.0} y={@head_y + 22.0} pull={min(body.jaw * 3.0, 1.0)}/>
  <Neck top={@head_y + 50.0} bottom={@shoulder_y}/>
  for i, side in [-1.0, 1.0] key i {
    <g transform="scale({side} 1)">
      <path
        class="limb"
        d="M 48 {@shoulder_y + 8.0} Q 84 {@shoulder_y + 24.0} {@hand_x} {@hand_y}"
      />
      <circle class="felt" cx={@hand_x} cy={@hand_y} r="13"/>
      <path class="limb" d="M 26 {base_y} V 434"/>
      <path class="shoe" d="M 12 446 q 0 -18 20 -18 q 28 0 32 18 z"/>
    </g>
  }
  <Bellows top={@shoulder_y} spread={body.air}/>
  <g transform="translate(0 {@head_y}) rotate({@tilt} 0 56)"><Head body={body}/></g>
}

// A string hangs slack until its player pulls it.
view String(kind: Literal, from_x: F64, x: F64, y: F64, pull: F64) {
  live slack = 26.0 * (1.0 - pull) * if from_x < 0.0 { -1.0 } else { 1.0 }

  <g class="string {kind}" opacity={0.5 + 0.5 * pull}>
    <path d="M {from_x} -300 V 0 Q {(from_x + x) / 2.0 + @slack} {y * 0.7} {x} {y}"/>
  </g>
}

view Neck(top: F64, bottom: F64) {
  <rect class="neck" x="-15" y={top} width="30" height={bottom - top}/>
  for ring in 1..5 {
    <path class="ring" d="M -15 {top + (bottom - top) * F64(ring) / 5.0} q 15 7 30 0"/>
  }
}

view Bellows(top: F64, spread: F64) {
  live fold = (base_y - top) / 5.0

  for i in 0..5 {
    y = top + @fold * F64(i)
    inner = 44.0 + 2.0 * F64(i)
    outer = inner + 11.0 + 10.0 * spread
    middle = y + @fold / 2.0
    <path class="fold" d="M {-inner} {y} H {inner} L {outer} {middle} H {-outer} z"/>
    <path
      class="fold under"
      d="M {-outer} {middle} H {outer} L {inner + 2.0} {y + @fold} H {-inner - 2.0} z"
    />
  }
  <rect class="wood" x="-56" y={top - 8.0} width="112" height="14" rx="7"/>
  <rect class="wood" x="-64" y={base_y - 3.0} width="128" height="14" rx="7"/>
  <path class="bow" transform="translate(0 {top})" d="M 0 0 l -24 -13 v 26 l 48 -26 v 26 z"/>
}

view Head(body: Body) {
  live brow_lift = body.tone * (2.0 + 12.0 * body.height)

  <path class="hair" d="M 0 -62 q -6 -26 -26 -26 M 2 -62 q 0 -24 8 -34 M 4 -62 q 12 -20 30 -18"/>
  <ellipse class="felt" rx="76" ry="70"/>
  for i, side in [-1.0, 1.0] key i {
    <g transform="scale({side} 1)">
      <ellipse class="cheek" cx="51" cy="14" rx="14" ry="10" opacity={0.12 + 0.6 * body.life}/>
      <Eye life={body.life}/>
      <path class="brow" d="M 15 {-42.0 - @brow_lift} q 14 -5 27 {3.0 + @brow_lift * 0.5}"/>
    </g>
  }
  <ellipse class="nose" cy="3" rx="9" ry="7"/>
  <Lips jaw={body.jaw} smile={body.smile}/>
}

view Eye(life: F64) {
  <g transform="translate(27 -19)">
    <circle class="eye" r="15"/>
    <circle class="pupil" cx="-2" cy={4.0 - 5.0 * life} r={6.0 + 2.5 * life}/>
    <circle class="eye" cx="0" cy="-4" r="2.6" opacity={life}/>
    // The lid is half shut on a lifeless puppet, and rolls up as it comes alive.
    <path
      class="lid"
      d="M -15.5 0 A 15.5 15.5 0 0 1 15.5 0 A 15.5 {0.5 + 14.0 * life} 0 0 0 -15.5 0"
    />
  </g>
}

view Lips(jaw: F64, smile: F64) {
  live half_width = 9.0 + 26.0 * smile
  live half_height = 1.0 + jaw * (28.0 - 14.0 * smile)
  live corner = -8.0 * max(smile - 0.4, 0.0)
  live top = -@half_height * 1.33 - @corner * 0.6
  live bottom = @half_height * 1.33
  live outline = "M {-@half_width} {@corner} C {-@half_width} {@top} {@half_width} {@top} {@half_width} {@corner}"
    + " C {@half_width} {@bottom} {-@half_width} {@bottom} {-@half_width} {@corner} z"

  <g transform="translate(0 {32.0 + 6.0 * jaw})">
    <clipPath id="inside-mouth"><path d={@outline}/></clipPath>
    <g clip-path="url(#inside-mouth)">
      <path class="throat" d={@outline}/>
      <ellipse class="tongue" cy={@half_height + 4.0} rx="16" ry={4.0 + 12.0 * jaw}/>
      <rect class="eye" x="-36" y={-@half_height - 6.0} width="72" height={4.0 + 11.0 * smile}/>
    </g>
    <path class="lips" d={@outline}/>
  </g>
}
