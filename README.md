# The Last Drop Between Them

A stalactite and a stalagmite grow toward each other in a cave of mint and rose tiles, while forests and villages come and go overhead. Left alone, they meet on the afternoon of 29 June in the year 8,611, after 8,457,421,508 drops. The timeline slows as they near, so that you can watch the last one fall.

It's a page of HTML and SVG, written in Stet. Stet's pages are experimental, and this one has only been tried in Chromium.

    stet run --watch    # serves the page, and needs Node 22.15 or later
    stet test --scripts # some of the tests need Chromium, and the scripts need Python 3.10 too
    stet prove

## Using it

- **The page opens** paused, at your place: the moment that you last moved to, to the millisecond. It never opens at the meeting, which would give the ending away, so a place at or after the meeting is passed over. That place is kept, and is used again if changes later put the meeting after it. With no place that it can use, it says nothing, and opens at the start of Year 4,500. If they have met by then, it opens at the start of the year that holds the story's halfway moment. A later change doesn't move you to a new halfway.
- **Your place** is one for the whole browser. The latest move in any tab sets it, even a move to the moment that's already shown, and never moves a tab that's open. Playing sets it as it starts and stops, and twice a second in between. Opening the page, making a change and taking one back aren't moves, even if they bring the meeting before your place. If the browser won't keep it, the page says nothing.
- **Press play, or drag the timeline.** The same small drag covers centuries, then years, days, one afternoon and the last drop. If your changes move the meeting to another hour, the afternoon becomes a morning, an evening or a night. You can also drag across the curves, or type a year.
- **The needle has a mint ring** when the keyboard brings the focus to the timeline, or you move it by a key after a click. The ring follows the needle, is whole at both ends, and goes when the focus leaves. A click, a tap or a drag alone doesn't bring it.
- **To go back to the start,** press Home on the timeline, click or tap its left end, or drag the needle off that end. Before the second notch, so does any key that steps back, or a click or a tap on the needle. Each is an ordinary move to the first millisecond of Year 1, and a finger that only scrolls past moves nothing.
- **Move a slider** to set the drip, the lime or the cave air. It holds from the moment that you're looking at, until its next change. The words under the sliders name what's on the hill, and give the drip and the lime that it lets through. They say so if a drought has stopped the water, or your cup is catching it.
- **Start a drought** of a hundred years, or **borrow a cupful** of 2,500 drops. If it's dry already, the caption begins "Another century of drought", and gives the year in which the dry time that's due at that moment runs out. A drought with a later date isn't due yet. The list gives the year in which you reached in.
- **A drought stops a drop that's already falling.** The drop falls afresh afterward, in the time that it had left. So after a drought at the last notch, the final drop's fall takes a hundredth of a second.
- **The caption is about your latest adjustment.** That's a drought, a cupful, or a run of moves of one slider at one moment, by any number of drags or keys. A run ends when you move in time, make another change, take something back or reload. If it replaced a setting of that moment, the caption says "instead of" and the earlier number, even if its row has left the list. A run that ends where it began leaves history as it was, and has no caption.
- **"Take it back",** in the caption, restores history as it was before that adjustment, and the caption's figure compares with that same history. Whatever another tab has done since is kept. That tab only ends your run, and its caption, by taking your change back or setting the same slider at the same moment.
- **Like rows can't be told apart.** So when another tab takes back any drought of the same millisecond as your caption's drought, by any button, your caption goes for good. Likewise for cupfuls. The limit is that a tab only knows this by seeing the number of those rows fall. If it's frozen or kept for Back while another tab both adds one and takes one back, its caption stays, and its "Take it back" removes one of them.
- **The list** under the timeline has one row at most for a slider at a moment. A row's figure and its "Take back" are about the whole setting. However you take something back, you stay at the moment that you're looking at, unless they now meet before it.
- **Your changes are kept in the browser.** If two tabs save within a few milliseconds, one change may be lost, and a browser that's killed may lose its last minute. If the saved changes can't be read, the cave starts afresh, and the page says so in place of the invitation to reach in, until the next change. That change keeps the unread text under "history.unread".
- **In a high-contrast theme,** light or dark, the needle, the pins, the curves' meeting dot and their line for the moment have a contrast of at least 3 to 1. The enlarged drop's figures, the cutaway's labels and the current stage's name have 4.5 to 1. The needle's ring is in the theme's highlight color. The pictures keep their own colors otherwise.
- **From 320 pixels wide up,** the page doesn't scroll sideways, and the five stages' names are whole and at least 6 pixels apart.

### Reading the stone

- **"Read the stone",** under the cutaway, or the R key, puts the reader in place of the cave's picture, scrolls to it and gives it the focus. If it's open already, the button only takes you there. "Back to the cave", R, Escape or a reload closes it, and you're left at the cave's picture.
- **It shows both stones cut open,** enlarged to fill their niche, with the chosen band lit. The gap between them isn't to scale. Two close-ups, which share one scale, show that band among its neighbours, at least 12 pixels thick. A band without stone is a line: orange for a drought, and blue if it's wet but no drop fell. The curves mark the band's years.
- **Where bands without stone share a line,** it stands for the chosen band if that's one of them, or else their newest drought, or else the newest of them. It has that band's color, on the stones and in the close-ups, and a click or a tap chooses that band. "Older" and "Newer" still reach them all. If the stone between two lines is too thin to see, the same rule says which is on top.
- **Bands** are numbered from 1, the oldest. A new one begins with each century, when a slider's setting really changes, and when dry time begins or ends. Unbroken dry time is one band, whatever it spans, and a cupful divides nothing. The newest ends at the moment shown.
- **The card** gives the years of a band's first and last milliseconds, and how long it lasted. Unless it's dry, it adds the hill, the water and the air, and what the cave gained between the band's start and its end, rounded afterward. The lime is rounded as the ledger's is, in the unit that the band's own total fills.
- **Choose a band** by a click or a tap, by "Older" and "Newer", or by the left and right arrows while the focus is in the reader. The reader opens on the newest band and follows it. Choosing an older one holds its first millisecond, and the card is about whichever band has that, however history changes. It follows the newest again once you choose the newest, or the moment shown is no later than the held one. A step past either end does nothing, so "Newer" doesn't let go of a held band that's the newest for now.
- **Opening, closing and choosing** don't move time, pause play or end an adjustment. "Go to its end" is an ordinary move in time, and keeps the choice. A screen reader is told of each band that you choose, and not of those that playing brings.

The simplified chemistry, the life of the hill and the keys are all set out at the foot of the page. So are the liberties taken, such as that the cutaway merges bands too thin to see, though the reader can reach them all.

## Its rules

The proofs are about the functions that work things out. Most rest on one fact: replaying your changes gives just what a plain model of the cave would, run from the start, a millisecond and a drop at a time.

These gaps apply to every rule below:
- No proof says what the page draws or prints, or that a control hands those functions the right thing. That's only tested.
- The plain model shares the chemistry, the hill and the units of time with the real code, so it can't catch a slip in those.
- No proof says that the browser keeps what it's given. "Using it" says when a change can be lost.
- A replay and a forecast are proved never to run forever. That nothing else hangs, and that nothing overflows or panics, is only tested.
- What's said about which controls can save relies on Stet's model of a page, which is experimental.

**Every bit of lime is accounted for.**
- Proved: what has come in always equals what's on the ceiling, on the floor and washed away, to the nanogram. All the water falls, goes into a cup or is still hanging, and each drop leaves just its own share. A borrowed drop's lime counts as washed away. No drop falls once the gap has closed.
- Proved of the enlarged drop: just before it lands, its three parts are what the ledger is about to gain. After the meeting, they're the last drop's. Once rounded, they add up to its true weight to the nearest hundredth, and each is within a hundredth of its share of that.

**The chemistry is as the page admits.**
- Proved: the hill scales the drip and the lime by its percentages, with the drip rounded down to whole drops. Water holds on to at least as much lime as the small print says. At 120 drops an hour, a drop leaves half of the rest, and a fifth of that stays above. A slower drip, harder water or fresher air never makes a drop leave less stone, in all or above.
- Only tested: the size of the shares at other drips, and the hill's own figures and dates.

**As time goes forward, no figure in the ledger falls,** except by rounding when its unit changes. Each of the three parts is its true weight to the nearest hundredth, with a half going up. They share the largest unit that the true total fills. "Came in" is the sum of the three printed figures, so it may be a hundredth away from the rounded true total.
- Proved: the unit and the rounding are just as described. In one history, a later moment never has less lime in any of the three places. So while the unit stays the same, none of the four figures falls.
- Only tested: that the printed text has those figures and adds up.

**The drip and the lime that are said to reach the cave are those that grow the stone.**
- Proved: the stone always grows by the drip and the lime that are worked out for that moment. No stone grows in a drought.
- Only tested: that the words under the sliders give just what the next hour brings, and that the sliders don't shift as those words change.

**Each change made before the meeting is recorded, and does what it says.**
- Proved: a drought or a cupful is always added to the list. So is a slider's move, unless the slider would have that setting anyway. The slider has its new setting from that moment until its own next change. A drought adds a hundred dry years, after any that are left. A cupful adds 2,500 drops to those that will be caught. No change does anything else. A drought's end date is the first moment that isn't dry, counting droughts that are started later.
- Only tested: that each control and key makes its own change, at the moment that's shown, and that the page saves it. Also that a held key only acts once, and that pressing "Take back" twice takes back one change.
- Checked as it's read: a saved history is ignored if a setting is out of range, or a date is before Year 1. That the page says so, and keeps the text, is only tested.

**"Take it back" moves the meeting by just the span that its caption gives, and loses no other change,** even one made in another tab.
- Proved: if nothing else has changed since, you get the very list from before the adjustment. Otherwise it removes one drought or cupful, or restores that one slider's setting at that one moment, or does nothing if another tab has overruled it. The rest of the list stays, in its order. The meeting moves by just the delay that's worked out for the caption. No move gives a slider a second row at one moment.
- Proved of like droughts or cupfuls: it never leaves fewer than there were before yours, unless there are fewer already. Once a tab has seen a list, taking a like one from that list ends its caption. Taking back any other change doesn't, and nor does making one.
- Only tested: that a running tab sees each list that another saves, and that a caption that has gone stays gone. A frozen tab may miss one, as "Using it" says. Also when an adjustment ends, which of another tab's changes overrule a slider's, and the caption's words and printed span.

**Going back never changes history unless you do.** No simulation is left running. The cave is replayed from your list of changes each time.
- Proved: making a change, or taking one back, leaves the cave exactly as it was at every earlier moment. A new change removes no other, except the same slider's setting at the same moment. A row's "Take back" removes that one change alone. Every growth band but the newest is the same at all later moments, and in the forecast. Everything is only taken back at once after a yes in the dialog.
- Checked by the compiler: only the sliders, the drought and cupful buttons, the keyboard and the buttons for taking back can write the saved list. Playing, the timeline, the curves and going to a year can't, and nor can the code for the keys that move through time. They can save your place, which is proved to write nothing else.
- Only tested: that those controls only write when you use them, and not when a finger scrolls past. Also which key does what, that the page shows the list that's saved, that a reload keeps it, and that two tabs share it.

**The reader's bands are the whole story, and stay as they were.**
- Proved: they begin just where "Reading the stone" says. They cover the story up to the moment shown, without gap or overlap, and each lasts some time. Each has the hill and the settings of its first millisecond, and just the thicknesses, drops and lime that the cave gained between its ends. Those add up exactly to the cave's. In one history, every band but the newest has the same number and figures at all later moments.
- Proved of choosing: any band can be chosen, and its first millisecond is held unless it's the newest. The chosen band is then the one with that millisecond, or else the newest.
- Proved of the list of lines to draw: every band without stone has a line or shares one, each line stands for the band that "Reading the stone" says, and they're in order for the right one to be on top.
- Checked by the compiler: none of the reader's own controls can write the saved list.
- Only tested: the card's words and figures, including that its lime is rounded as the ledger's is. Also the pictures, their scale and their lines' colors, which band a click or a key asks for, letting go when time goes back, what a screen reader is given, and that reading doesn't move time, pause play or end an adjustment.

**All the pictures show the same moment.** Each is drawn from the same replay, and has no clock of its own.
- Proved: a replay gives the cave at the moment that was asked for, or at the meeting if that's earlier. Its newest growth band, which the cutaway and the curves draw, ends at that moment and at the lengths that its ledger gives.
- Only tested: that each picture is handed that cave, and that they agree when their drawings and figures are read back.

**Time magnifies as the gap closes.**
- Proved: the timeline's notches run from the start to the meeting. No notch covers more time than the one before it, and the last covers a hundredth of a second at most. Going back from the meeting, the notches lengthen by about a twentieth each, until they're long enough to share out the rest of the story. A moment's notch is the last that isn't later than it. In any story of a second or more, every notch has a moment of its own.
- Only tested: the size of a drag at each stage, playing, and the ways back to the start.

**The page opens before the meeting.**
- Proved: whatever place is remembered, the opening moment is before the meeting. It's that place, to the millisecond, if the place is before the meeting. Otherwise it's the start of the year that "Using it" gives.
- Only tested: that the page works it out from the saved history and the saved place.

**Your place is kept, and moving in one tab never moves another that's open.** The place is saved apart from your changes, and is only read as the page opens.
- Proved: only that the text that's saved for a place stands for that very millisecond.
- Only tested: that a reload or a new tab comes back to it, paused. Also that every move saves its moment and nothing else saves one, that playing is never a second behind, that an open tab stays where it is, and that the page says nothing of a place that can't be used or kept.

**The forecast and the captions come true.**
- Proved: for any history, the cave has a gap at every moment before the forecast millisecond. Just one drop lands on that millisecond, and from then on the cave is the forecast one, bands and all. A row's delay, in the list, is the difference between the meetings with and without its change. For a new drought or cupful, that's just how far it moved the meeting, and taking it back leaves history as it was.
- Only tested: the dates against figures that were worked out separately, the captions' words, and that a drought or a cupful always makes them wait longer.

**Wherever Tab takes you, you can see which control has the focus.** Moving the focus doesn't move time, set your place or change history.
- Only tested: test/tab_stops.py compares screenshots of each stop with and without the focus, in four scenes at three widths, and sees that the moment and what's saved stay as they were. test/needle_ring.py checks when the needle's ring shows, that it's 2 pixels thick with a contrast of at least 3 to 1, and that at ten widths it's whole at both ends and shifts nothing.

**The page can be read in a high-contrast theme, and on a narrow phone.**
- Only tested: test/forced_colors.py measures screenshots of four scenes, in Chromium's emulation of a light theme and a dark one. The page's width and the stages' names are measured at sixteen widths, in the fonts of the machine that runs the tests.

## The code

- site/src/rules/ has the model, with no vars or views. Read chemistry, stone, cave, history, adjustment, timeline and strata, in that order.
- slow_stone, slow_cave, story and slow_strata, in that folder, are the plain model, which is never run. A change to how the cave behaves has to be made there too. Claims that compare several replays are in forecast_proofs, act_proofs, history_proofs, adjustment_proofs and strata_proofs.
- site/src/visit.stet has the page's state: a history, a moment in it, the latest adjustment, and the reader's choice. The claims at the top of site/src/app.stet say what may change that history. site/src/place.stet saves the moment, under "place".
- site/src/pictures/ draws a `Cave`, and site/src/controls/ changes the visit. Every slider is a `Range`, from that folder, so that a finger can scroll past it.
- test/chromium.py drives the built site, for what a page test can't do, and test/pixels.py reads its screenshots.
- site/src/reader/ has the reader: its card, its cut stones and their close-ups. The code calls the reader's bands strata. Its own `Band` is a growth band, which is cut at every change and century.

It uses Stet's look, icons, data table, dialog and shortcuts. These parts were left out:
- extra/zoomable, since the lens follows the gap by itself, through nine powers of ten, and a close-up takes its scale from the chosen band.
- extra/undo, since any change can be taken back, in any order.
- Toasts, since a caption has to stay beside the timeline while you go to see its effect.
- Tooltips, since every control but Play is labeled in words.
- The data table, for the ledger, the reader's card and the key to the hill's ages, which are fixed figures and a legend.
