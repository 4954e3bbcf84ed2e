// The cave's enamel, which never changes.
import ./shapes { scatter }

const vault = "M26 760V410C26 285 190 225 400 225S774 285 774 410V760"
const niche = "M296 580V330C296 280 340 244 400 226C460 244 504 280 504 330V580"

pub view TiledWall() {
  <defs>
    <Glazes/>
    <clipPath id="vault"><path d={vault}/></clipPath>
    <radialGradient id="gloom" cx="0.5" cy="0.45" r="0.62">
      <stop offset="0.45" stop-color="#06504a" stop-opacity="0"/>
      <stop offset="1" stop-color="#06504a" stop-opacity="0.3"/>
    </radialGradient>
  </defs>
  <g clip-path="url(#vault)">
    <rect y="220" width="800" height="360" fill="url(#mint-tiles)"/>
    <rect y="500" width="800" height="80" fill="url(#rose-tiles)"/>
    <rect y="480" width="800" height="20" fill="url(#frieze)" class="brass-edge"/>
    <path d={niche} fill="url(#scales)"/>
    <SlimBorder path={niche}/>
    <Floor/>
    <path d={vault} fill="url(#gloom)"/>
  </g>
}

// This is drawn over the root of the stalactite. It's shifted so that its inner edge is the
// ceiling.
pub view TiledArch() {
  <g transform="translate(0 -9)"><Border path={vault} class="stout"/></g>
}

pub view SlimBorder(path: Str) {
  <Border path={path} class="slim"/>
}

view Border(path: Str, ...g) {
  <g ...>
    <path class="border-edge" d={path}/>
    <path class="border-mint" d={path}/>
    <path class="border-rose" d={path}/>
    <path class="border-shine" d={path} transform="translate(-1 -3)"/>
  </g>
}

pub view Glazes() {
  <linearGradient id="glaze" x2="0.7" y2="1">
    <stop stop-color="#fff" stop-opacity="0.42"/>
    <stop offset="0.45" stop-color="#fff" stop-opacity="0"/>
    <stop offset="1" stop-color="#134" stop-opacity="0.14"/>
  </linearGradient>
  <pattern id="mint-tiles" width="140" height="140" patternUnits="userSpaceOnUse">
    <Squares hue={158.0} saturation={42} lightness={66.0}/>
  </pattern>
  <pattern id="rose-tiles" width="140" height="140" patternUnits="userSpaceOnUse">
    <Squares hue={346.0} saturation={66} lightness={74.0}/>
  </pattern>
  <pattern id="frieze" width="20" height="20" patternUnits="userSpaceOnUse">
    <rect width="20" height="20" fill="#1f6459"/>
    <path d="M10 1L19 10L10 19L1 10Z" fill="#fbeede"/>
    <circle cx="10" cy="10" r="3" fill="#e5889b"/>
  </pattern>
  <pattern id="scales" x="10" width="78" height="52" patternUnits="userSpaceOnUse">
    for row in reverse -1..5 {
      for column in 0..4 {
        shade = 17.0 + 7.0 * scatter(row.floor_mod(4) * 3 + column % 3)
        <circle
          class="scale"
          cx={column * 26 - row.floor_mod(2) * 13}
          cy={row * 13}
          r="13"
          fill="hsl(171 52% {shade}%)"
        />
      }
    }
  </pattern>
}

// No two tiles come out of the kiln quite the same color.
view Squares(hue: F64, saturation: Int, lightness: F64) {
  <rect width="140" height="140" fill="hsl({hue} 26% {lightness - 16.0}%)"/>
  for index in 0..49 {
    (tint, shade) = (hue + 10.0 * scatter(index + 60), lightness + 10.0 * scatter(index))
    <g transform="translate({index % 7 * 20} {index / 7 * 20})">
      <rect
        x="0.6"
        y="0.6"
        width="18.8"
        height="18.8"
        rx="2.5"
        fill="hsl({tint} {saturation}% {shade}%)"
      />
      <rect x="0.6" y="0.6" width="18.8" height="18.8" rx="2.5" fill="url(#glaze)"/>
      <path class="glint" d="M3.5 8V5.5Q3.5 3.5 5.5 3.5H9" opacity={scatter(index + 200)}/>
    </g>
  }
}

view Floor() {
  <rect y="580" width="800" height="200" fill="#a9dfc8"/>
  <path d={checkers()} fill="#f2b3bd"/>
  <path d="M0 580H800" class="brass-edge"/>
}

// Every other tile of a floor that runs away to a point behind the stones.
fn checkers() -> Text {
  var path = ""
  for row in 0..10 {
    for column in -12..12 {
      if (row + column) % 2 != 0 { continue }
      path.add("M{floor_corner(row, column)} {floor_corner(row, column + 1)} ")
      path.add("{floor_corner(row + 1, column + 1)} {floor_corner(row + 1, column)}Z")
    }
  }

  path
}

fn floor_corner(row: Int, column: Int) -> Text {
  nearness = 16.0 / F64(16 - row)
  "{(400.0 + F64(column) * 36.0 * nearness).to_fixed(1)} {(440.0 + 140.0 * nearness).to_fixed(1)}"
}

// A ring of petals, around whatever is drawn in its middle.
pub view Rosette(x: Int, y: Int, children: view()) {
  <g transform="translate({x} {y})">
    for index in 0..24 {
      <ellipse
        class="petal"
        class.rose={index % 2 == 0}
        cy="-74"
        rx="10"
        ry="14"
        transform="rotate({index * 15})"
      />
    }
    <circle r="73" fill="#fbf3e4" class="brass-edge"/>
    <circle r="68" fill="url(#glaze)" stroke="#2b7566"/>
    children()
  </g>
}
