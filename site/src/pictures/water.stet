import ./shapes { teardrop }
import ../rules/droplet { Droplet }

// The water between two tips, of which the upper is at the origin and the lower is `gap` below it.
pub view Water(droplet: Droplet, gap: F64, largest: F64) {
  live radius = min(largest, gap / 4.5)

  match droplet {
    :streaming => <path class="stream" d="M0 0V{gap}" stroke-width={@radius.sqrt() * 2.0}/>
    :swelling(ripeness) => {
      size = @radius * ripeness.sqrt()
      <Bead y={1.5 * size} radius={size} class="swelling"/>
    }
    :falling(fallen) => <Bead
      y={1.5 * @radius + fallen * (gap - 2.0 * @radius)}
      radius={@radius}
      class="falling"
    />
    :dry | :in_cup | :ended => {}
  }
}

view Bead(y: F64, radius: F64, ...g) {
  <g transform="translate(0 {y.to_fixed(1)}) scale({radius.to_fixed(2)})" ...>
    <path class="bead" d={teardrop} fill="url(#water)"/>
    <path class="shine" d="M-.62 -.1Q-.55 -.5 -.3 -.75"/>
  </g>
}
