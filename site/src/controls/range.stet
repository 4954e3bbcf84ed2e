// A slider that a finger can scroll past. The browser moves a slider's thumb as soon as a finger
// lands, before it knows whether the finger means to scroll. So that first move is only passed on
// once the finger lifts, or slides the thumb further.

type Touch = settled | landed | resting(at: Int)

pub view Range(setting: Int, on.slide: Int, ...input) {
  var touch = Touch.settled

  live shown = if @touch is :resting(at) { at } else { setting }

  fn move_to(at: Int) {
    if @touch == :landed {
      @touch = :resting(at)
    } else {
      @touch = :settled
      on.slide(at)
    }
  }

  <input
    type="range"
    value={@shown}
    on.pointerdown={if event.touch or event.pen { @touch = :landed }}
    on.input={move_to(value)}
    on.pointerup={
      if @touch is :resting(at) { on.slide(at) }
      @touch = :settled
    }
    on.pointercancel={@touch = :settled}
    ...
  />
}
