# The Last Drop Between Them

A stalactite and a stalagmite grow toward each other in a cave of mint and rose tiles, while forests and villages come and go overhead. You can tend them across the millennia, and see how much longer a drought or one borrowed cupful makes them wait. The timeline slows as they near, so that you can watch the last drop fall.

It's a page of HTML and SVG, written in Stet. Stet's pages are experimental, and this one has only been tried in Chromium.

## A first visit

1. Run `stet run --watch` in this folder, which needs Node 22.15 or later, and open http://127.0.0.1:8080. The figures below are for a browser that has nothing saved, such as a private window.
2. The page opens paused in Year 4,500, and says that they meet in 4,111 years, 179 days.
3. Type 1001 in "Go to year", and press "Go". An old forest now stands on the hill, and the words under the sliders say that the cave gets 96 drops an hour and 416 mg a litre.
4. Press "Start a drought". The hill turns brown, and the caption under the timeline says "A century of drought, from Year 1,001. They must wait 144 years, 189 days longer." The curves now meet on 5 January, Year 8,756.
5. Press "The last drop", under the right end of the timeline. They meet in 5.00 seconds, the gap is 12.8 pm, and the lens says "1 drop to go".
6. Press the round play button, and watch the drop swell and fall. They meet at 11:08:34, after 8,507,896,200 drops, and the caption begins "That was the last drop."
7. Press "Take back" in the list under the timeline. Left alone, they meet on the afternoon of 29 June, Year 8,611, after 8,457,421,508 drops.

From there, drag the timeline back, move a slider, borrow a cupful, or press "Read the stone" to look at the growth bands one by one. The foot of the page sets out the keys, the simplified chemistry, the life of the hill and the liberties taken.

## What is proved and what is tested

    stet prove          # proves the claims
    stet test --scripts # runs the tests, which need Chromium and Python 3.10

The arithmetic of the cave is proved for any history of changes. That covers where the lime goes, when they meet, what a change or taking it back does, the reader's bands and the timeline's notches. Most of the proofs rest on one fact, which is that replaying your changes gives just what a plain model of the cave would, run from the start, a millisecond and a drop at a time.

Each rule below says how much of it is proved, and anything that isn't called proved or checked is at most tested. These gaps apply to them all:

- No proof says what the page draws or prints, or that a control hands the proved functions the right thing. That's only tested.
- The plain model shares the chemistry, the hill and the units of time with the real code, so it can't catch a slip in those.
- No proof says that the browser keeps what it's given. "Saving your changes" says when one can be lost.
- A replay and a forecast are proved never to run forever. That nothing else hangs, and that nothing overflows or panics, is only tested.
- What's said about which controls can save relies on Stet's model of a page, which is experimental.

## The rules

### The lime

**Every bit of lime is accounted for.**

- It's proved that what has come in always equals what's on the ceiling, on the floor and washed away, to the nanogram. All the water falls, goes into a cup or is still hanging, and each drop leaves just its own share. A borrowed drop's lime counts as washed away. No drop falls once the gap has closed.
- It's proved that just before the enlarged drop lands, its three parts are what the ledger is about to gain. After the meeting, they're the last drop's. Once rounded, they add up to its true weight to the nearest hundredth, and each is within a hundredth of its share of that.

**The chemistry is as the page admits.**

- It's proved that the hill scales the drip and the lime by its percentages, with the drip rounded down to whole drops. Water holds on to at least as much lime as the small print says. At 120 drops an hour, a drop leaves half of the rest, and a fifth of that stays above. A slower drip, harder water or fresher air never makes a drop leave less stone, in all or above.
- The size of the shares at other drips is only tested, and so are the hill's own figures and dates.

**The words under the sliders give the water that grows the stone.** They name what's on the hill, and give the drip and the lime that it lets through. They say so if a drought has stopped the water, or your cup is catching it.

- It's proved that the stone always grows by the drip and the lime that are worked out for that moment, and that none grows in a drought.
- It's only tested that the words give just what the next hour brings, and that the sliders don't shift as they change.

**As time goes forward, no figure in the ledger falls,** except by rounding when its unit changes. Each of the three parts is its true weight to the nearest hundredth, with a half going up. They share the largest unit that the true total fills. "Came in" is the sum of the three printed figures, so it may be a hundredth away from the rounded true total.

- The unit and the rounding are proved. So is the fact that in one history, a later moment never has less lime in any of the three places. While the unit stays the same, then, none of the four figures falls.
- It's only tested that the printed text has those figures and adds up.

### Moving through time

**Time magnifies as the gap closes.** You can press play, drag the timeline, drag across the curves or type a year. The same small drag of the timeline covers centuries, then years, days, one afternoon and the last drop. If your changes move the meeting to another hour, the afternoon becomes a morning, an evening or a night.

- It's proved that the timeline's notches run from the start to the meeting. No notch covers more time than the one before it, and the last covers a hundredth of a second at most. Going back from the meeting, the notches lengthen by about a twentieth each, until they're long enough to share out the rest of the story. A moment's notch is the last that isn't later than it. In any story of a second or more, every notch has a moment of its own.
- Playing is only tested, and so is the size of a drag at each stage.

**You can always go back to the start.** Press Home on the timeline, click or tap its left end, or drag the needle off that end. Before the second notch, any key that steps back does the same, and so does a click or a tap on the needle. Each is an ordinary move to the first millisecond of Year 1, and a finger that only scrolls past moves nothing. This is only tested.

**All the pictures show the same moment.** No simulation is left running, and no picture has a clock of its own. The cave is replayed from your list of changes each time, and every picture is drawn from that replay. The cutaway and the curves draw its layers, which are its growth cut at every century and every change. The cutaway merges those that are too thin to see.

- It's proved that a replay gives the cave at the moment that was asked for, or at the meeting if that's earlier. Its newest layer ends at that moment, and at the lengths that its ledger gives.
- It's only tested that each picture is handed that cave, and that they agree when their drawings and figures are read back.

**Going back never changes history unless you do.**

- It's proved that making a change, or taking one back, leaves the cave exactly as it was at every earlier moment. Every layer but the newest is the same at all later moments, and in the forecast.
- The compiler checks that only the sliders, the drought and cupful buttons, the keyboard and the buttons for taking back can write the saved list. Playing, the timeline, the curves, going to a year and the reader's own controls can't, and nor can the code for the keys that move through time. They can save your place, which is proved to write nothing else.
- It's only tested that those controls write only when you use them, and not when a finger scrolls past.

### Making a change

**Each change made before the meeting is recorded, and does what it says.** A slider sets the drip, the lime or the cave air, from the moment that you're looking at until that slider's next change. A drought adds a hundred dry years, after any that are left. A cupful adds 2,500 drops to those that will be caught.

- It's proved that each does that, and nothing else. A drought or a cupful is always added to the list. So is a slider's move, unless the slider would have that setting anyway. A new change removes no other, except the same slider's setting at the same moment, so no move gives a slider a second row at one moment. A drought's end date is the first moment that isn't dry, counting droughts that are started later.
- It's only tested which key does what, that each control and key makes its own change at the moment that's shown, and that a held key acts only once.

**A drought stops a drop that's already falling.** The drop falls afresh afterward, in the time that it had left. So after a drought at the last notch, the final drop's fall takes a hundredth of a second.

**The caption is about your latest adjustment.** That's a drought, a cupful, or a run of moves of one slider at one moment, by any number of drags or keys. A run ends when you move in time, make another change, take something back or reload. A run that ends where it began leaves history as it was, and has no caption.

If a run replaced a setting of that moment, the caption says "instead of" and the earlier number, even if its row has left the list. If you start a drought when it's dry already, the caption begins "Another century of drought", and gives the year in which the dry time that's due at that moment runs out. A drought with a later date isn't due yet. The list still gives the year in which you reached in.

- When an adjustment ends is only tested, and so are the caption's words and its printed span.

**The forecast and the delays come true.**

- It's proved that for any history, the cave has a gap at every moment before the forecast millisecond. Just one drop lands on that millisecond, and from then on the cave is the forecast one, layers and all. A row's delay, in the list, is the difference between the meetings with and without its change. For a new drought or cupful, that's just how far it moved the meeting, and taking it back leaves history as it was.
- The dates are only tested, against figures that were worked out separately. It's also only tested that a drought or a cupful always makes them wait longer.

### Taking a change back

However you take something back, you stay at the moment that you're looking at, unless they now meet before it.

**"Take it back", in the caption, restores history as it was before that adjustment.** It moves the meeting by just the span that the caption gives, and loses no other change, even one made in another tab. That tab only ends your run, and its caption, by taking your change back or setting the same slider at the same moment.

- It's proved that if nothing else has changed since, you get the very list from before the adjustment. Otherwise it removes one drought or cupful, or restores that one slider's setting at that one moment, or does nothing if another tab has overruled it. The rest of the list stays, in its order. The meeting moves by just the delay that's worked out for the caption.
- It's only tested which of another tab's changes overrule a slider's.

**Like rows can't be told apart.** So when another tab takes back any drought of the same millisecond as your caption's drought, by any button, your caption goes for good. The same goes for cupfuls. The limit is that a tab only knows this by seeing the number of those rows fall. If it's frozen or kept for Back while another tab both adds one and takes one back, its caption stays, and its "Take it back" removes one of them.

- It's proved that "Take it back" never leaves fewer like rows than there were before yours, unless there are fewer already. Once a tab has seen a list, taking a like one from that list ends its caption. Taking back any other change doesn't, and nor does making one.
- It's only tested that a running tab sees each list that another saves, and that a caption that has gone stays gone.

**The list under the timeline can take back any change.** A slider's row, with its figure and its "Take back", is about the whole setting at that moment, and not just your latest run.

- It's proved that a row's "Take back" removes that one change alone, and that everything is only taken back at once after a yes in the dialog.
- It's only tested that pressing "Take back" twice takes back one change.

### Saving your changes

**Your changes are kept in the browser,** and its tabs share them. If two tabs save within a few milliseconds, one change may be lost, and a browser that's killed may lose its last minute.

If the saved changes can't be read, the cave starts afresh, and the page says so in place of the invitation to reach in, until the next change. That change keeps the unread text under "history.unread".

- A saved history is checked as it's read, and is ignored if a setting is out of range or a date is before Year 1.
- It's only tested that the page saves each change and shows the list that's saved, that a reload keeps it, and that two tabs share it. So is what the page says and keeps of changes that can't be read.

### Your place

**Your place is the moment that you last moved to,** to the millisecond, and there's one for the whole browser. The latest move in any tab sets it, even a move to the moment that's already shown. Playing sets it as it starts and stops, and twice a second in between. Opening the page, making a change and taking one back aren't moves, even if they bring the meeting before your place. It's saved apart from your changes, and is only read as the page opens, so it never moves a tab that's open. If the browser won't keep it, the page says nothing.

- All that's proved is that the text that's saved for a place stands for that very millisecond.
- The rest is only tested, as is the fact that playing never leaves the place a second behind.

**The page opens paused, at your place, but never at the meeting,** which would give the ending away. A place at or after the meeting is passed over. That place is kept, and is used again if changes later put the meeting after it. With no place that it can use, the page says nothing, and opens at the start of Year 4,500. If they have met by then, it opens at the start of the year that holds the story's halfway moment. A later change doesn't move you to a new halfway.

- It's proved that whatever place is remembered, the opening moment is before the meeting, and is the one that's described here.
- It's only tested that a reload or a new tab works it out from the saved history and the saved place, and opens paused and without a word.

### Reading the stone

**The reader takes the place of the cave's picture.** "Read the stone", under the cutaway, or the R key, opens it, scrolls to it and gives it the focus. If it's open already, the button only takes you there. "Back to the cave", R, Escape or a reload closes it, and you're left at the cave's picture.

It shows both stones cut open, enlarged to fill their niche, with the chosen band lit. The gap between them isn't to scale. Two close-ups, which share one scale, show that band among its neighbours, at least 12 pixels thick. The curves mark the band's years. The pictures and their scale are only tested.

**The bands are the whole story, and stay as they were.** They're numbered from 1, the oldest. A new one begins with each century, when a slider's setting really changes, and when dry time begins or ends. Unbroken dry time is one band, whatever it spans, and a cupful divides nothing. The newest ends at the moment shown.

- It's proved that they begin just there, that they cover the story without gap or overlap, and that each lasts some time. Each has the hill and the settings of its first millisecond, and just the thicknesses, drops and lime that the cave gained between its ends. Those add up exactly to the cave's. In one history, every band but the newest has the same number and figures at all later moments.

**The card gives a band's figures.** It has the years of the band's first and last milliseconds, and how long it lasted. Unless the band is dry, it adds the hill, the water and the air, and what the cave gained, which is rounded afterward. The lime is rounded as the ledger's is, in the unit that the band's own total fills. The card's words and printed figures are only tested.

**You can choose any band,** even one that the cutaway merges. Choose it by a click or a tap, by "Older" and "Newer", or by the left and right arrows while the focus is in the reader. The reader opens on the newest band and follows it. Choosing an older one holds its first millisecond, and the card is about whichever band has that, however history changes. It follows the newest again once you choose the newest, or the moment shown is no later than the held one. A step past either end does nothing, so "Newer" doesn't let go of a held band that's the newest for now.

- It's proved that any band can be chosen, and that its first millisecond is held unless it's the newest. The chosen band is then the one with that millisecond, or else the newest.
- It's only tested which band a click or a key asks for, and that the reader lets go when time goes back.

**A band without stone is a line,** which is orange for a drought, and blue if it's wet but no drop fell. Where several share a line, it stands for the chosen band if that's one of them, or else their newest drought, or else the newest of them. It has that band's color, on the stones and in the close-ups, and a click or a tap chooses that band. "Older" and "Newer" still reach them all. If the stone between two lines is too thin to see, the same rule says which is on top.

- It's proved of the list of lines to draw that every band without stone has a line or shares one, that each line stands for the right band, and that they're in order for the right one to be on top.
- The lines as they're drawn, and their colors, are only tested.

**Opening, closing and choosing don't move time, pause play or end an adjustment.** "Go to its end" is an ordinary move in time, and keeps the choice. A screen reader is told of each band that you choose, and not of those that playing brings. All of this is only tested.

### The keyboard, high contrast and phones

These rules are only tested.

**Wherever Tab takes you, you can see which control has the focus.** Moving the focus doesn't move time, set your place or change history. test/tab_stops.py compares screenshots of each stop with and without the focus, in four scenes at three widths, and sees that the moment and what's saved stay as they were.

**The needle has a mint ring** when the keyboard brings the focus to the timeline, or you move it by a key after a click. A click, a tap or a drag alone doesn't bring it. The ring follows the needle, and goes when the focus leaves. It's 2 pixels thick, with a contrast of at least 3 to 1, and it's whole at both ends and shifts nothing. test/needle_ring.py checks all that, and tries the ends at ten widths.

**The page can be read in a high-contrast theme,** light or dark. The needle, the pins, the curves' meeting dot and their line for the moment have a contrast of at least 3 to 1. The enlarged drop's figures, the cutaway's labels and the current stage's name have 4.5 to 1. The needle's ring is in the theme's highlight color, and the pictures keep their own colors otherwise. test/forced_colors.py measures screenshots of four scenes, in Chromium's emulation of a light theme and a dark one.

**From 320 pixels wide up, the page doesn't scroll sideways,** and the five stages' names are whole and at least 6 pixels apart. They're measured at sixteen widths, in the fonts of the machine that runs the tests.

## The code

The page is in site/src/, and begins at app.stet. The claims at the top of that file say what may change history.

- rules/ has the model, with no vars or views. Read chemistry, stone, cave, history, adjustment, timeline and bands, in that order. An adjustment is either a slider_run or a one_off, which is one drought or cupful.
- slow_stone, slow_cave, story and slow_bands, in that folder, are the plain model, which is never run. A change to how the cave behaves has to be made there too. The claims that compare several replays are in the files whose names end in _proofs. The plain model, the spec functions and the tests' own models stay separate from the code that they check, so that one slip can't change both.
- visit.stet has the history, the moment that's shown and the latest adjustment. playing.stet runs time forward, and place.stet saves the moment, under "place".
- pictures/ draws a `Cave`, and controls/ changes the visit. Every slider is a `Range`, from controls/range.stet, which lets a finger scroll past and tells the timeline when it's sent back to the start.
- reader/ has the reader's card, its cut stones and their close-ups. Its reading.stet keeps whether it's open and which band is chosen, and seams.stet says which lines to draw, and in what order.
- A part's tests are in the .tests file of the same name, or in one beside it that's named for its subject, such as layout.tests, saving.tests and pictures/same_moment.tests. helpers.tests has the page tests' shared steps and readings, and rules/samples.tests has what the rules' tests need too.

The scripts in test/ are for what a page test can't do. test/chromium.py drives the built site for them, and test/pixels.py reads its screenshots.

The page uses Stet's look, icons, data table, dialog and shortcuts. It leaves these parts out:

- It has no extra/zoomable, since the lens follows the gap by itself, through nine powers of ten, and a close-up takes its scale from the chosen band.
- It has no extra/undo, since any change can be taken back, in any order.
- It has no toasts, since a caption has to stay beside the timeline while you go to see its effect.
- It has no tooltips, since every control but Play is labeled in words.
- The ledger, the reader's card and the key to the hill's ages aren't data tables, since they're fixed figures and a legend.
