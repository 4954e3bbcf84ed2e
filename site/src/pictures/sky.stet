import ./light { Light }
import ./shapes { scatter }

// The sky overflows the picture's frame, so that it fills a box of any shape.
pub view Sky(light: Light, is_dry: Bool) {
  <defs>
    <Wash id="fair" top="#7fbccb" bottom="#eaf3df"/>
    <Wash id="parched" top="#eaa869" bottom="#fde9b4"/>
    <Wash id="dusk" top="#a79cc9" bottom="#ffc9a1"/>
    <Wash id="night" top="#0d1634" bottom="#2d4668"/>
  </defs>
  <Veil fill={if is_dry { "url(#parched)" } else { "url(#fair)" }}/>
  <Veil fill="url(#dusk)" opacity={light.dusk}/>
  <g class="night" opacity={light.night}>
    <Veil fill="url(#night)"/>
    for index in 0..40 {
      <circle
        cx={800.0 * scatter(index)}
        cy={170.0 * scatter(index + 50) - 30.0}
        r={0.5 + scatter(index + 99)}
        fill="#fff"
      />
    }
  </g>
  <g opacity={light.day_focus}>
    (across, up) = (350.0 * light.sun_angle.sin(), 100.0 * light.sun_angle.cos())
    <Sun x={400.0 + across} y={120.0 - up}/>
    <circle cx={400.0 - across} cy={120.0 + up} r="11" fill="#f6f1dc" opacity={light.night}/>
  </g>
  if is_dry {
    <g opacity={1.0 - light.day_focus}><Sun x={710.0} y={50.0}/></g>
  } else {
    <g fill="#fff" opacity={0.7 - 0.6 * light.night}>
      <path d={cloud} transform="translate(40 62)"/>
      <path d={cloud} transform="translate(190 30) scale(0.6)"/>
      <path d={cloud} transform="translate(690 44) scale(-0.85 0.85)"/>
    </g>
  }
}

const cloud = "M0 0a11 11 0 0 1 15 -11a18 18 0 0 1 34 -5a13 13 0 0 1 21 6a10 10 0 0 1 15 10Z"

view Wash(id: HtmlName, top: Literal, bottom: Literal) {
  <linearGradient id={id} x2="0" y2="180" gradientUnits="userSpaceOnUse">
    <stop stop-color={top}/>
    <stop offset="1" stop-color={bottom}/>
  </linearGradient>
}

view Veil(...rect) {<rect x="-200" y="-200" width="1200" height="480" .../>}

view Sun(x: F64, y: F64) {
  <circle cx={x} cy={y} r="26" fill="#fff6cf" opacity="0.35"/>
  <circle cx={x} cy={y} r="15" fill="#fff8d9"/>
}
