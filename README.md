# The Last Drop Between Them

A stalactite and a stalagmite grow toward each other in a cave of mint and rose tiles, while forests and villages come and go overhead. Left alone, they meet on the afternoon of 29 June in the year 8,611, after 8,457,421,508 drops. The timeline slows as they near, so that you can watch the last one fall.

It's a page of HTML and SVG, written in Stet. Stet's pages are experimental, and this one has only been tried in Chromium.

    stet run --watch    # serves the page, and needs Node 22.15 or later
    stet test           # some of the tests need Chromium
    stet prove

## Using it

- **Press play, or drag the timeline.** The same small drag covers centuries, then years, days, one afternoon and the last drop. If your changes move the meeting to another hour, the afternoon becomes a morning, an evening or a night. You can also drag across the curves, or type a year.
- **Move a slider** to set the drip, the lime or the cave air. It holds from the moment that you're looking at, until its next change. The words under the sliders name what's on the hill, and give the drip and the lime that it lets through. They say so if a drought has stopped the water, or your cup is catching it.
- **Start a drought** of a hundred years, or **borrow a cupful** of 2,500 drops. The caption compares the meeting with what it would be without that one change.
- **Take a change back** from the caption, or from the list under the timeline. Your changes are kept in the browser.

The simplified chemistry, the life of the hill and the keys are all set out at the foot of the page.

## Its rules

**Every bit of lime is accounted for.**
- Proved: what has come in always equals what's on the ceiling, on the floor and washed away, to the nanogram. In a spell of steady dripping, all the water falls, goes into a cup or is still hanging, and each drop leaves just its own share. A borrowed drop's lime counts as washed away. No drop falls once the gap has closed. The function that rounds the enlarged drop's three parts keeps their total.
- Only tested: the size of each share, which way each slider moves it, and the figures that the page prints.

**As time goes forward, no figure in the ledger falls,** except by rounding when its unit changes. Each of the three parts is its true weight to the nearest hundredth, with a half going up. They share the largest unit that the true total fills. "Came in" is the sum of the three printed figures, so it may be a hundredth away from the rounded true total.
- Proved: each part is rounded in just that way, and their sum is at most a hundredth from the rounded true total. As a replay runs on, none of the three places loses lime. If none has lost any and the unit is the same, none of the four figures is lower.
- Only tested: the choice of unit, that the figures of two moments that are replayed separately don't fall, and that the printed text has those figures and adds up.

**The drip and the lime that are said to reach the cave are those that grow the stone.**
- Proved: each band is laid down by the drip and the drop that the cave reports as the band begins, and no stone grows in a drought.
- Only tested: the words under the sliders give just what the next hour brings, and the sliders don't shift as those words change.

**Going back never changes history unless you do.** No simulation is left running. The cave is replayed from your list of changes each time.
- Proved: making a change, or taking one back, leaves the cave exactly as it was at every earlier moment. A new change removes no other, except the same slider's setting at the same moment.
- Only tested: moving through time and reloading leave that list alone, and a finished band stays the same in all later centuries.

**All the pictures show the same moment.** Each is handed the same `Cave`, and has no clock of its own.
- Proved: that cave is at the moment that was asked for, or has stopped earlier because the two have met.
- Only tested: the cave, the cutaway, the curves and the ledger agree when their drawings and figures are read back.

**Time magnifies as the gap closes.**
- Proved: the timeline's table of notches runs from the start to the meeting, no notch covers more time than the one before it, and the last covers a hundredth of a second at most.
- Only tested: turning a moment into a notch and back, the size of a drag at each stage, and playing.

**The forecast and the captions come true.** This is only tested, on generated histories and against figures worked out separately: they do meet, on the forecast millisecond and with one last drop, and a drought or a cupful always makes them wait longer.

The proofs are about calls that return. That the page doesn't panic or hang is only tested.

## The code

- site/src/rules/ has the model, with no vars or views. Read chemistry, stone, cave, history and timeline, in that order.
- site/src/visit.stet has the page's state: a history, and a moment in it.
- site/src/pictures/ draws a `Cave`, and site/src/controls/ changes the visit.

It uses Stet's look, icons, data table, dialog and shortcuts. These parts were left out:
- extra/zoomable, since the lens follows the gap by itself, through nine powers of ten.
- extra/undo, since any change can be taken back, in any order.
- Toasts, since a caption has to stay beside the timeline while you go to see its effect.
- Tooltips, since every control but Play is labeled in words.
- The data table, for the ledger and the key to the hill's ages, which are a fixed sum and a legend.
