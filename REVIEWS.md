# Reviews

## 8 January 2027, at 0ea100c

One small bug. I found no fault in the ledger, the forecast or the reader's bands.

### What I tried

I drove the built page in Chromium, with mouse, keys and emulated touch.

- **The figures.** I compared 120 random histories with a model written in Python for this review. They had ties, changes on a century's edge and within milliseconds of the meeting, and sliders at their ends. The year, the wait, the ledger, the drops, the number of bands and the rows' delays all agreed. I left out spans under ten seconds.
- **The place.** Reloading while paused and while playing, restarting the browser, Back with and without the browser's page cache, a second tab, and nine odd saved places.
- **Saving.** Two tabs, full and blocked storage (the page warns of both), a history cut short, dates out of range, and 1,000 overlapping droughts.
- **The controls.** Quick repeated presses, keys with modifiers and behind the dialog, odd typed years, a drag off the curves, slanting swipes, emptying the list's last page, and nine window sizes.

### Bug

**1. "Take it back" can remove another tab's drought or cupful, once its own has gone.**

- Input: with nothing saved, open two tabs, which are both in Year 4,500. In the first, press "Start a drought". In the second, press "Prolong the drought", and then "Take back" on the list's first row. In the first tab, press "Take it back".
- Right answer: the second tab took back the first's drought, so the first's caption should have gone, and one drought should remain. README.md says that "Take it back" loses no other change, even one made in another tab.
- What happened: the caption stayed, and its button emptied the list in both tabs. They meet in 4,111 years, 179 days, in place of 4,216 years, 154 days. Two cupfuls at one moment do the same.

It takes two like changes at the same millisecond, but a new tab always opens on the millisecond that you last moved to.

### For the owner to decide

README.md admits the first four.

1. **Watching to the end loses your place.** Press "The last drop", play to the meeting and reload, and it's Year 4,500. That's the page's main path, and the ticket says that every way of moving counts. Should it open at the meeting, or just before it?
2. **So can taking a change back.** Start a drought in Year 1,050, go to Year 8,700, and take it all back. You're left at the meeting, and a reload opens in Year 4,500, though the ticket says that taking changes back doesn't forget your place. Such a place can also return unasked: one in Year 8,711 was passed over, and after two droughts in Year 4,500, the next reload opened there.
3. **Two tabs that save in the same millisecond lose a change.** One was lost in each of five tries. It took a script, and a person is unlikely to manage it.
4. **A killed browser loses recent work without a word.** Killed about a second after a move and a drought, it came back with neither. An ordinary quit kept a move and a change.
5. **At 320 pixels wide, the page scrolls sideways,** and the name of the stage "The last drop" is cut off. It fits at 360.
