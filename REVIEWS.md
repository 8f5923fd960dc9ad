# Reviews

## 2027-01-08, at 8f7fe7c

Four bugs, all in the page. None was found in the rules for crust, heat, rifts, names or the past.

### What was tried
- Twelve planets, each given 300 random rounds of steps, heavy torching, drops, lifts, renamings, settings, replays and going on from the past. Four more ran for 20 billion years with the tray emptied, at the ends of both sliders. Nothing panicked. The ledger, the 160 blocks, distinct names and no overlaps held at every look, and replays ended on the present.
- The page in test tabs, from 360 to 1366 pixels wide: the ticket's case 6, swapped and odd names, eight long names, shortcuts, starting again twice, and a lost GPU.
- The built page in plain Chromium, in real time, by mouse and by touch, with the GPU's drawing skipped. No real GPU, pen or phone keyboard was tried.

### Bugs, worst first
**1. A double click or double tap on "Rename" or "Cancel" uses the tool on the planet.**
- Input: at 1366 by 768, pause the opening planet at 1 million years and choose a tool. Press Kalahari, type "Oz", and press the middle of a button twice, about 0.2 seconds apart.
- Right: only the name changes, or nothing does. The ticket says that renaming moves no crust and no heat, that the planet then moves exactly as it would have, and that "Cancel" leaves the continent as it was.
- Seen, with no message: with Heat, which is the opening tool, "From you" went from 0 to 7,220,449 after "Rename", and to 6,127,145 after "Cancel". With Lift, "Cancel" lifted Kalahari off the planet. With Drop, either button dropped Avalonia. A finger does the same. Likewise, a double click on the guide's "Back to the planet" went back in time, from 53 million years to 10.

**2. Once the table scrolls, a pull of about 80% looks like a full bar.**
- Input: use a browser whose scroll bars take up room, as Chromium's do on Linux. The test tabs show none. At 1366 by 768, set the strength to 25%, press "Start again", and pause at 108 million years, when there are eight continents.
- Right: West Kalahari's pull is 88% of its strength, so its bar has some left to fill. The page says "One tears when the pull fills its bar", and that's how a class checks the third rule.
- Seen: its bar is full as far as it shows, and it hasn't torn. Only 38 of each bar's 48 pixels show until the table is scrolled sideways, and the heading reads "Pu". In a window of 1366 by 650, the opening planet's four bars are already cut short like that.

**3. The table's headings are printed over its rows when it's scrolled.**
- Input: at 1366 by 768, set the strength to 25%, press "Start again", pause at 138 million years, and scroll the table down by 50 pixels, as a pupil must to rename a small continent.
- Right: the headings and whichever rows show can be read.
- Seen: "Name", "Blocks" and "Thickest" lie on top of "Amazonia", "19" and "70 km", and both are garbled.

**4. After "New planet" with the GPU lost, the panels still show the old planet.**
- Input: run the opening planet to 40 million years, lose the GPU, and press "New planet".
- Right: 0 million years and the four opening continents. Renaming does bring the table up to date without a GPU.
- Seen: the clock says 40 and the table has Sibehari 32, beside a tally of 0 collisions. Renaming Sibehari is refused, because it "has just torn, collided or been lifted". It comes right when the GPU is back.

### For the owner to decide
README.md names each of these, but a class could be hurt by them.
- **On a phone, long names can end up over the wrong continent.** At 360 by 740, drop four continents on the opening planet, 16%, 23.5%, 47.5% and 55% of the way around from the top. Give all eight a name such as "Group 5 the Eagles". Avalonia's name is then over Laurenzonia, Cimmeria's is over Avalonia, and Pilbara's is over open sea. Eight such names on evenly spread continents were right, at 390 and 1366 pixels.
- **"Start again" forgets every name that pupils gave.** The guide's first experiment is to name a continent, and its fifth is to start again.
- **"New planet" doesn't ask first.** It's beside "Guide", and one press loses the planet, its past, its names and the last try for good.
- **A continent under ten blocks has no name on the picture,** though the ticket has the picture use the new name, and renaming work at any size. In case 6 that's seven continents of eleven.
- **Two names can look the same, and one can look blank.** Beside Siberia, it accepts "Siberia" followed by an invisible U+200D or U+FE0F, and "Sіberia" with a Cyrillic і. It also accepts the blank U+2800 alone. These would have to be pasted, or typed on another keyboard.

## 2027-01-09, at 3c291ef

Two more bugs, both in the page, and the second is slight. The code hasn't changed since the review above, so its findings stand.

### What was tried
- The built page in plain Chromium, in real time, with single frames drawn by its software GPU: short windows, tablets, a phone on its side, a planet over a billion years old, and no WebGPU at all. No real GPU, phone or pen was tried.
- About 1,000 random presses, drags, keys, renamings and trips, starting on a planet a billion years old. At 121 pauses the ledger, the crust, the clock, the names on the picture, the sliders and the dimmed headlines all agreed, and nothing panicked.
- These were all right: shortcuts with no focus, with Caps Lock and behind the name box; the guide opened during a drag; a double click or tap on a headline that then moves; 200,000 characters pasted as a name; a window of one pixel; and the page's memory after 80 new planets.
- Of 960 continents dropped around three planets, none set off a rift in the next million years. In six runs of two billion years, none of 458 rifts closed again within a million.

### Bugs, worst first
**1. In a short window, the table of continents doesn't show one whole row.**
- Input: open the page at 1280 by 600, which is about what a browser has on a 1920 by 1080 laptop at 150%. Use a browser whose scroll bars take up room.
- Right: the four opening continents can be read and pressed, if need be by scrolling the panel. The table is the only place to rename one, or to see its pull.
- Seen: the rows get a slot of 15 pixels, and each is 25 high. Only the top of Laurenzonia's shows, above an almost empty "Latest events" of 160 pixels. One notch of the wheel jumps to Pilbara and back, so it never shows Siberia or Kalahari. The slot is the same at heights of 585, 560 and 500, and at 1366 by 625 it holds one row.

**2. Holding P down pauses and plays by turns.**
- Input: on a paused planet, hold P until the key repeats.
- Right: one press plays or pauses once, however long it's held.
- Seen: each of nine repeats switched it, so whether it ends up paused is chance.

### For the owner to decide
- **On a phone, scrolling the page can change the experiment.** At 390 by 740, a swipe straight up that began on a slider's track scrolled the page, and also moved the slider. The core went from 4,000 to 3,200 °C. The strength went from 100% to 30%, and there were three rifts by 40 million years, where there would have been none. On the timeline, it went back from 104 million years to 30. That's how Chromium's own sliders work, but these lie right across the way to the table.
- **The guide's fifth experiment shows no difference on the opening planet.** In a billion years it has 3 rifts with heat trapping, and 3 without. Over that planet and the next 15 it's 49 against 31, but three tie and four tear more often without. Every class starts on the same planet, and the guide doesn't say that one planet may differ.
- **On a phone, "This is the past" covers the buttons that it says to press.** At 390 by 664, two taps on a past planet hide "Go on from here" and "Back to now" for about five seconds. At 375 by 553, one tap does.
- **Lift takes a continent that wasn't pressed.** Its hint says to click on a continent. On the opening planet, a click just above the middle of the core lifted Laurenzonia, and one far out in space lifted Siberia. A mouse lights the continent up first, but a finger gets no warning.
