// The parts of a brass lens, for the one on the gap and the reader's close-ups. Each is drawn about
// the origin.

// The shine is a line along the rim, and the shadow falls a little below it.
pub table Rim | width: F64 | shine_width: F64 | shine_offset: F64 | shadow_offset: F64 {
  slim        | 7.0        | 2.0              | 2.5               | 4.0
  stout       | 10.0       | 2.5              | 3.0               | 5.0
}

// The children are what's seen through the glass, whose radius this is.
pub view BrassLens(radius: F64, rim: Rim, children: view()) {
  <circle class="shadow" r={radius + rim.width} cy={rim.shadow_offset}/>
  children()
  <circle class="rim" r={radius + 2.0} stroke-width={rim.width}/>
  <circle class="rim-shine" r={radius + rim.shine_offset} stroke-width={rim.shine_width}/>
}

// The dark behind whatever is seen.
pub view Depths(radius: F64) { <circle class="depths" r={radius}/> }

// A plate for a few words.
pub view Tag(top: F64, width: F64, height: F64, is_dark: Bool = false) {
  <rect
    class="tag"
    class.inverse={is_dark}
    x={-width / 2.0}
    y={top}
    width={width}
    height={height}
    rx={height / 2.0}
  />
}
