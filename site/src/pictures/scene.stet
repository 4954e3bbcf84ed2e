// The main picture: the hill, and under it the tiled cave with its two points of stone.
import ./hillside { Hillside }
import ./lens { Lens }
import ./light { light_at }
import ./shapes { Point, outline }
import ./sky { Sky }
import ./tiles { Rosette, TiledArch, TiledWall }
import ./water { Water }
import ../rules/cave { Cave }
import ../rules/droplet { Droplet }
import ../rules/measures
import ../rules/timeline { Timeline }

const ceiling_y = 226.0
const floor_y = ceiling_y + shapes.drawn_height

pub view Scene(cave: Cave, droplet: Droplet, timeline: Timeline, last_gap: Int, drops_to_go: Int) {
  live light = light_at(cave.time, timeline.step_at(cave.time))
  live stalactite = shapes.drawn(cave.stone.stalactite())
  live stalagmite = shapes.drawn(cave.stone.stalagmite())

  <svg class="scene" viewBox="0 0 800 660" role="img" aria-label={describe(cave)}>
    <Paints/>
    <Sky light={@light} is_dry={cave.is_dry()}/>
    <Hillside time={cave.time} light={@light} is_dry={cave.is_dry()}/>
    <TiledWall/>
    <GapPlaque gap={cave.stone.gap()}/>
    <DropsPlaque count={cave.stone.drops_fallen}/>
    <ellipse
      class="puddle"
      class.dry={cave.is_dry()}
      cx="400"
      cy={floor_y + 2.0}
      rx={24.0 + @stalagmite * 0.5}
      ry={5.0 + @stalagmite * 0.06}
    />
    <g transform="translate(400 {ceiling_y + @stalactite})">
      <Water droplet={droplet} gap={shapes.drawn(cave.stone.gap())} largest={5.0}/>
    </g>
    <g class="stones" class.met={cave.has_met()}>
      <Speleothem
        point={:stalagmite}
        length={@stalagmite}
        transform="translate(400 {floor_y}) scale(1 -1)"
      />
      <Speleothem point={:stalactite} length={@stalactite} transform="translate(400 {ceiling_y})"/>
    </g>
    if cave.stone.drops_owed > 0 { <Cup is_filling={not cave.is_dry()}/> }
    <TiledArch/>
    if cave.stone.gap() < lens.widest_gap {
      <path
        class="beam"
        d="M404 {(ceiling_y + @stalactite + floor_y - @stalagmite) / 2.0}L560 292V530Z"
      />
      <Lens
        gap={cave.stone.gap()}
        last_gap={last_gap}
        drops_to_go={drops_to_go}
        droplet={droplet}
        is_final={timeline.stage_at(cave.time) == :last_drop}
      />
    }
  </svg>
}

fn describe(cave: Cave) -> Text {
  if cave.has_met() { return "One column of stone, in a tiled cave" }

  "A stalactite and a stalagmite, {measures.length(cave.stone.gap())} apart in a tiled cave"
}

// The other pictures use these too.
view Paints() {
  <defs>
    <linearGradient id="calcite">
      <stop stop-color="#d2b697"/>
      <stop offset="0.3" stop-color="#f4e4ca"/>
      <stop offset="0.44" stop-color="#fffcf2"/>
      <stop offset="0.6" stop-color="#ead2b4"/>
      <stop offset="0.85" stop-color="#b99483"/>
    </linearGradient>
    <radialGradient id="water" cx="0.55" cy="0.75" r="0.7">
      <stop stop-color="#eefaff"/>
      <stop offset="0.6" stop-color="#9fd2f0"/>
      <stop offset="1" stop-color="#5d9fd0"/>
    </radialGradient>
  </defs>
}

view Speleothem(point: Point, length: F64, ...g) {
  live shape = outline(point, length)
  live foot = shapes.half_width(point, length, 0.0)

  <g ...>
    if point == :stalagmite {
      <ellipse class="stone" rx={@foot} ry={@foot * 0.14} fill="url(#calcite)"/>
    }
    <path class="stone {point.name}" d={@shape} fill="url(#calcite)"/>
    <path class="flute" d={@shape} transform="scale(0.62 0.99)"/>
    <path class="flute" d={@shape} transform="scale(0.24 0.97)"/>
  </g>
}

// The cup catches the water as it comes through the ceiling, before it can reach either stone.
view Cup(is_filling: Bool) {
  <g class="cup" transform="translate(470 290)">
    <path class="string" d="M-15 0L-6 -62M15 0L6 -62"/>
    if is_filling { <path class="trickle" d="M0 -62V0"/> }
    <path class="handle" d="M15 5c13 -2 13 15 -2 14"/>
    <path d="M-16 0H16L14 21Q13 26 8 26H-8Q-13 26 -14 21Z" fill="#fbf3e4"/>
    <path d="M-15 11H15L14.5 16H-14.5Z" fill="#e5889b"/>
    <ellipse
      rx="16"
      ry="3.5"
      fill={if is_filling { "#93c2e6" } else { "#cdbfa8" }}
      stroke="#fbf3e4"
    />
  </g>
}

view GapPlaque(gap: Int) {
  <Rosette x={168} y={412}>
    <g class="plaque gap">
      if gap == 0 {
        <text y="-12">"no gap, but"</text>
        <text y="14" class="middling">"one column"</text>
      } else {
        thing = measures.largest_thing_in(gap)
        <text y="-6" class="large">{measures.length(gap)}</text>
        <text y="17">
          if thing is none { "no room for" } else { "room for" }
        </text>
        <text y="34">{thing else "an atom"}</text>
      }
    </g>
  </Rosette>
}

view DropsPlaque(count: Int) {
  <Rosette x={632} y={412}>
    <g class="plaque drops">
      <text class="middling">{count.with_commas()}</text>
      <text y="22">"drops so far"</text>
    </g>
  </Rosette>
}
