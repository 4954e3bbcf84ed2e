# Reviews

## 8 January 2027, at 0ea100c

One small bug. I found no fault in the ledger, the forecast or the reader's bands.

### What I tried

I drove the built page in Chromium, with mouse, keys and emulated touch.

- **The figures.** I compared 120 random histories with a model written in Python for this review. They had ties, changes on a century's edge and within milliseconds of the meeting, and sliders at their ends. The year, the wait, the ledger, the drops, the number of bands and the rows' delays all agreed. I left out spans under ten seconds.
- **The place.** Reloading while paused and while playing, restarting the browser, Back with and without the browser's page cache, a second tab, and nine odd saved places.
- **Saving.** Two tabs, full and blocked storage (the page warns of both), a history cut short, dates out of range, and 1,000 overlapping droughts.
- **The controls.** Quick repeated presses, keys with modifiers and behind the dialog, odd typed years, a drag off the curves, slanting swipes, emptying the list's last page, and nine window sizes.

### Bug

**1. "Take it back" can remove another tab's drought or cupful, once its own has gone.**

- Input: with nothing saved, open two tabs, which are both in Year 4,500. In the first, press "Start a drought". In the second, press "Prolong the drought", and then "Take back" on the list's first row. In the first tab, press "Take it back".
- Right answer: the second tab took back the first's drought, so the first's caption should have gone, and one drought should remain. README.md says that "Take it back" loses no other change, even one made in another tab.
- What happened: the caption stayed, and its button emptied the list in both tabs. They meet in 4,111 years, 179 days, in place of 4,216 years, 154 days. Two cupfuls at one moment do the same.

It takes two like changes at the same millisecond, but a new tab always opens on the millisecond that you last moved to.

### For the owner to decide

README.md admits the first four.

1. **Watching to the end loses your place.** Press "The last drop", play to the meeting and reload, and it's Year 4,500. That's the page's main path, and the ticket says that every way of moving counts. Should it open at the meeting, or just before it?
2. **So can taking a change back.** Start a drought in Year 1,050, go to Year 8,700, and take it all back. You're left at the meeting, and a reload opens in Year 4,500, though the ticket says that taking changes back doesn't forget your place. Such a place can also return unasked: one in Year 8,711 was passed over, and after two droughts in Year 4,500, the next reload opened there.
3. **Two tabs that save in the same millisecond lose a change.** One was lost in each of five tries. It took a script, and a person is unlikely to manage it.
4. **A killed browser loses recent work without a word.** Killed about a second after a move and a drought, it came back with neither. An ordinary quit kept a move and a change.
5. **At 320 pixels wide, the page scrolls sideways,** and the name of the stage "The last drop" is cut off. It fits at 360.

## 8 January 2027, a second look, at 65cb41a

Two small bugs, neither of which loses data or gives a wrong figure. The code is as it was for the review above, so its bug and its questions still stand.

### What I tried

I drove the built page in Chromium, with mouse and keys, where the first review hadn't looked.

- **The reader's cards.** All 306 cards of 30 random histories agreed with a Python model, in their years, drip, lime, drops, thicknesses and rounded weights. I also tried bands without stone side by side, and measured the chosen band in 13 window sizes (16 pixels at the least).
- **The timeline.** I stepped through every notch of the untended story and the slowest. None covered more time than the one before, and the waits under ten seconds were right. I also tried its ends from between two notches.
- **Stale pictures.** During 1,560 random actions, I compared the pictures, figures, sliders and list with a freshly opened tab's, 488 times. They never differed.
- **The controls.** Enter and Space held on buttons, time moving under a slider that's focused or held, clicks on the curves' labels, the link to the small print, and taking back from a sorted list of 60.
- **The browser.** A tab that's frozen while another makes changes, storage cleared while the page is open, high contrast and large type.
- **Speed.** With 300 changes, 200 droughts end to end or the slowest story, it played at 23 frames a second or more, and a change took under a tenth of a second.

### Bugs

**1. The reader can draw a drought in blue, and then a click can't choose it.**

- Input: with nothing saved, press "The last drop", "Start a drought", "The last drop" and "Read the stone". Press "Older", for Band 88, the drought. Press it again, for Band 87, and click the line at that band's newer edge in a close-up.
- Right answer: Band 88 is an orange line that can be clicked. README.md says that a band without stone is "orange for a drought, and blue if it's wet but no drop fell", and that a band is chosen by a click or a tap.
- What happened: with Band 87 chosen, the stones and the close-ups had one blue line and no orange one, so a century of drought didn't show. The click chose Band 89, which is two wet seconds. With Band 88 chosen, its card said "Drought", but its lit line was blue with a hairline of orange.

It takes a wet band without a drop just after a drought. That can last for good: it did with a drought in Year 1,050, a cupful as that ended, and a new drip an hour later. "Older" and "Newer" still reach the drought.

**2. From the first few years, the timeline won't go back to the start.**

- Input: with nothing saved, go to Year 10. Drag the needle off the timeline's left end, click that end, or press Home or the left arrow on it.
- Right answer: Year 1. README.md says that the notches run from the start to the meeting, and Home goes there from Year 4,500.
- What happened: each left it in Year 10. Year 16 sticks too, and so does Year 80 in the slowest story (drip 30, lime 220 and air 3,000, from Year 1). "Centuries" does go to Year 1.

### For the owner to decide

1. **In a high-contrast theme, the timeline has no needle.** With Chromium's forced colors, light or dark, only a faint change of shade in the ruler shows where you are. A drought's pin and the curves' meeting dot vanish too. In the light theme, the enlarged drop's figures and the cutaway's labels are pale on white. Should the page support such themes?
