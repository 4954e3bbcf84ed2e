// A lens on the gap, which grows stronger as the gap closes.
import ./brass_lens { BrassLens, Depths, Tag }
import ./shapes
import ./water { Water }
import ../rules/droplet { Droplet }
import ../rules/measures
import ../rules/stone { metre }

pub const widest_gap = metre / 5

const radius = 132.0

// The gap is drawn almost this tall until the last few drops, and half as tall for the very last.
const usual_opening = 168.0

// `last_gap` is the gap that the last drop falls through.
pub view Lens(gap: Int, last_gap: Int, drops_to_go: Int, droplet: Droplet, is_final: Bool) {
  live scale = usual_opening / F64(max(gap, last_gap) + last_gap)
  live opening = F64(gap) * @scale
  live named = measures.largest_thing_in(gap)

  <g class="lens" class.final={is_final} class.met={gap == 0}>
    <clipPath id="glass"><circle r={radius}/></clipPath>
    <BrassLens radius={radius} rim={:stout}>
      <g clip-path="url(#glass)">
        <Depths radius={radius}/>
        <Yardsticks named={@named} scale={@scale}/>
        <g transform="translate(0 {-@opening / 2.0})">
          <Water droplet={droplet} gap={@opening} largest={14.0}/>
        </g>
        if gap == 0 { <Touch/> }
        <g fill="url(#calcite)">
          <path
            class="tip above"
            d="M-58 -150C-48 -90 -30 0 0 0S48 -90 58 -150"
            style.translate="0 {(-@opening / 2.0).round_to(1)}px"
          />
          <path
            class="tip below"
            d="M-98 150C-86 70 -56 0 0 0S86 70 98 150"
            style.translate="0 {(@opening / 2.0).round_to(1)}px"
          />
        </g>
      </g>
    </BrassLens>
    if gap > 0 {
      <Tag top={-radius - 22.0} width={192.0} height={24.0}/>
      <text class="countdown" y={-radius - 5.0}>
        "{measures.counted(drops_to_go, "drop")} to go"
      </text>
    }
    <Tag top={radius - 2.0} width={124.0} height={24.0}/>
    <text class="power" y={radius + 15.0}>"× {power(@scale / shapes.drawn(1))}"</text>
    if @named is some(name) { <RingKey name={name}/> }
  </g>
}

// Everyday things, as rings that are drawn to scale. They swell past the rim as the lens closes in.
// The largest that fits in the gap is named.
view Yardsticks(named: Text?, scale: F64) {
  for thing in measures.things key thing.name {
    size = F64(thing.size) * scale / 2.0
    if 1.0 < size < radius {
      <circle class="yardstick" class.named={thing.name == named} r={size}/>
    }
  }
}

// The rings sweep every part of the glass, so the name hangs below it, beside a ring like its own.
view RingKey(name: Str) {
  <g class="ring-key" transform="translate(0 {radius + 37.0})">
    <Tag top={-12.0} width={156.0} height={24.0} is_dark={true}/>
    <circle cx="-64" r="6"/>
    <text class="name" x="6" y="5">{name}</text>
  </g>
}

view Touch() {
  <g class="touch">
    for index in 0..3 {
      <circle class="halo" r={46 + 32 * index} opacity={0.7 - 0.2 * F64(index)}/>
    }
    <path d="M-19 -16Q-8 0 -26 7H26Q8 0 19 -16Z" fill="#fff6dc"/>
  </g>
}

fn power(times: F64) -> Text {
  for (size, word) in [(1e12, "trillion"), (1e9, "billion"), (1e6, "million"), (1e3, "thousand")] {
    if times >= size { return "{in_brief(times / size)} {word}" }
  }

  in_brief(times)
}

fn in_brief(number: F64) -> Text {
  number.to_fixed(if number < 10.0 { 1 } else { 0 })
}

expect power(4.96) == "5.0" and power(23_400.0) == "23 thousand" and power(2.5e9) == "2.5 billion"
