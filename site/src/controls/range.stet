// A slider that a finger can scroll past. The browser moves a slider's thumb as soon as a finger
// lands, before it knows whether the finger means to scroll. So that first move is only passed on
// once the finger lifts, or slides the thumb further.

// A mouse's press is `clicked` and a finger's is `landed`, until the thumb moves.
type Touch = settled | clicked | landed | resting(at: Int)

// The browser says nothing of a press that leaves the thumb where it is. So `on.low_end` hears of a
// click or a tap in the first `low_end` pixels, and of a drag off that end that moves nothing.
pub view Range(setting: Int, on.slide: Int, low_end: F64? = none, on.low_end, ...input) {
  var touch = Touch.settled

  live shown = if @touch is :resting(at) { at } else { setting }

  fn move_to(at: Int) {
    if @touch == :landed {
      @touch = :resting(at)
    } else {
      @touch = :settled
      on.slide(at)
    }
  }

  fn let_go(x: F64) {
    if @touch != :settled and low_end is some(reach) and x <= reach {
      on.low_end()
    } else if @touch is :resting(at) {
      on.slide(at)
    }

    @touch = :settled
  }

  <input
    type="range"
    value={@shown}
    on.pointerdown={
      if event.touch or event.pen {
        @touch = :landed
      } else if event.button == 0 {
        @touch = :clicked
      }
    }
    on.input={move_to(value)}
    on.mousemove={if @touch == :clicked and event.x < 0.0 { let_go(event.x) }}
    on.pointerup={let_go(event.x)}
    on.pointercancel={@touch = :settled}
    ...
  />
}
