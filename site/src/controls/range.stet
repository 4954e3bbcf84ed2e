// The browser's slider, with two things put right.
//
// A finger can scroll past it. The browser moves the thumb as soon as a finger lands, before it
// knows whether the finger means to scroll. So that first move is only passed on once the finger
// lifts, or slides the thumb further.
//
// It can tell when it's sent back to its start. The browser says nothing of a key or a pointer that
// leaves the thumb where it is, but the timeline has years to go back through in its first notch.

// What's holding the slider, until a move has been passed on and it's `settled` again.
type Grip = settled | mouse_down | finger_down | finger_resting(at: Int)

// A caller that wants `on.back_to_start` gives the thumb's width, in pixels.
pub view Range(
  setting: Int,
  min: Int,
  on.slide: Int,
  thumb_width: F64? = none,
  on.back_to_start,
  ...input,
) {
  var grip = Grip.settled

  live shown = if @grip is :finger_resting(at) { at } else { setting }

  fn move_to(at: Int) {
    if @grip == :finger_down {
      @grip = :finger_resting(at)
    } else {
      @grip = :settled
      on.slide(at)
    }
  }

  // The track begins half a thumb from the edge. If the thumb is there, all of it counts.
  fn is_on_the_start(x: F64) -> Bool {
    width = thumb_width else return false
    x <= if setting == min { width } else { width / 2.0 }
  }

  fn let_go(x: F64) {
    if @grip != :settled and is_on_the_start(x) {
      on.back_to_start()
    } else if @grip is :finger_resting(at) {
      on.slide(at)
    }

    @grip = :settled
  }

  <input
    type="range"
    min={min}
    value={@shown}
    on.pointerdown={
      if event.touch or event.pen {
        @grip = :finger_down
      } else if event.button == 0 {
        @grip = :mouse_down
      }
    }
    on.input={move_to(value)}
    // A mouse that's dragged off the start needn't be let go first, as a finger must. This isn't
    // `on.pointermove`, with which Stet would capture the pointer from the browser's own slider.
    on.mousemove={if @grip == :mouse_down and event.x < 0.0 { let_go(event.x) }}
    on.pointerup={let_go(event.x)}
    on.pointercancel={@grip = :settled}
    on.keydown={if setting == min and steps_back(event.key) { on.back_to_start() }}
    ...
  />
}

fn steps_back(key: Str) -> Bool { key is "Home" | "ArrowLeft" | "ArrowDown" | "PageDown" }
