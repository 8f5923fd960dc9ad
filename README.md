# Continents on a Slow Boil

This is a slice through a planet, for an earth science class. Hot rock rises and cold slabs sink, dragging continents that collide, trap heat and tear apart. A braid around the planet shows where each one has been for the last billion years. None of it is scripted, since it all comes from the flow.

To start it, run `stet run`, and open http://127.0.0.1:8080 in a browser that has WebGPU. The page's Guide has experiments to try, and the keys.

## A first lesson
This takes about two minutes. Ages are in millions of years. Leave the planet and the sliders alone until step 5, and every class will see the same.

1. Open the page. The table lists Laurenzonia, Siberia, Kalahari and Pilbara.
2. Watch the right of the planet. At 28, after five seconds, Siberia collides with Kalahari and they become Sibehari.
3. At 224, Sibehari tears into Siberia and Kalahari again. Press the pause button when the clock is between 250 and 300.
4. Under "Latest events", press "Sibehari tears in two." The clock goes back to 220. Press "1×", and watch the hot rock rise beneath the rift. The replay stops where you paused.
5. Press that headline again, and then "Go on from here". Set "Crust strength" to 300%, press "1×", and pause just after 300.
6. Sibehari is still whole. The tally shows 0 rifts for this try, and 1 for the last. Ask the class how strong the crust has to be to hold.

## The rules
### Rules that always hold
1. **The amount of continental crust never changes.** Each of 160 equal blocks is in a continent or in the tray of spare crust.
2. **Heat is accounted for exactly,** in whole units, from core to space.
3. **A continent splits only where the flow pulls harder than its strength.**
4. **No two continents afloat have the same name.** A name lasts until its continent is renamed, tears, collides or is lifted.
5. **Renaming changes one name,** and nothing else about the planet or its future.
6. **A past moment is exactly the planet that was,** and looking at it changes nothing.
7. **The same moment, settings and actions give the same future.**
8. **The tally counts both tries over the same ages.**
9. **A stray press changes nothing,** whether it's a second finger, the rest of a double click that closed a box, or a swipe to scroll.
10. **Every row of the table can be read whole and pressed,** in any window from 320 by 500 pixels, with or without scroll bars.

### The planet and the tools
- Pupils can set the core's temperature, the crust's strength and whether continents trap heat. They can pause, speed up or start a new planet. The panel shows the heat, the crust and the pull on each continent.
- **Heat** warms rock toward 4,500 °C, whatever the settings, so it adds little to a mantle that's nearly that hot.
- **Drop** makes a continent in the nearest open sea, from the tray's first 16 blocks or all that are left. It's refused if the tray is empty or no sea is wide enough.
- **Lift** puts a whole continent back in the tray, and **Look** zooms and pans.
- A press on the planet does nothing while the browser has no GPU.
- Continents never overlap. A seam's strength is the chosen percentage of its weaker side's, which goes with thickness, and is halved by a collision's fresh scar. The flow or a neighbor may close a rift again.
- Plumes gather beneath the biggest continent, because it traps heat.

### Names
- A new continent is named for the homelands that it's made of. If that name is taken, it gets the lowest free number from 2, as in "West Kalahari 2". A name that's given up is free at once, even for its own parts. A step's events are taken one at a time, rifts first, and a rift's western side is named first.
- The table, its bars and the picture use the same name. A headline has the names from just before its event, and never changes.
- A continent of ten blocks or more has its name above it. The name rises to clear mountains, slides to clear other names, and has a dark backing over the braid.
- Pressing a name in the table pauses, and opens a box with that name selected. Enter or "Rename" gives the new name, Escape or "Cancel" doesn't, and a press outside does nothing. The planet stays paused.
- Spaces of any kind are dropped at the ends, and several in a row become one. Invisible characters that stand alone are dropped too. What's left must be 1 to 20 characters as a reader counts them, and is shown as plain text. Capitals count, so "OZ" isn't "Oz".
- The table can be a fifth of a second behind. If no continent still has that row's name and very blocks, the renaming is refused. A refusal says why, and leaves the box open.

### The past
- The timeline has a stop at each multiple of 10 million years in the last billion, and one for now. A stop that has gone stays gone. If now is exactly on a stop and nothing has been done there, they're one stop, and it isn't the past.
- Choosing a past stop pauses, and shows the planet, its names and its settings as it first reached that age. "Back to now" returns to the present, paused.
- In the past the settings are locked, and Heat, Drop, Lift and pressing a name only raise a message. Pressing a name still pauses, and a torch that's held goes out.
- Playing from the past replays every step, tool, renaming and change of setting, and pauses on reaching now. What was done while paused is replayed at up to 16 frames of torching, or one click, in each frame.
- "Go on from here" makes the moment that's showing the present, paused, and forgets what came after. "Start again" does that from birth. The run that was left becomes the last try, unless no time had passed in it.
- "New planet" forgets the timeline and the last try. It and "Start again" keep the settings that are showing, and the stop at 0 then has those.
- The tally counts rifts and collisions from birth to now, whatever is showing. With a last try, it also counts both from where they parted to the latest age that both have reached.
- The news has every headline since the oldest stop, and always the latest six. Those that are still to come are dimmed. Pressing one goes to the last stop before its event, unless that stop has gone.
- An event on the very step of a stop has already happened there. Its headline goes to the stop before, and if two tries part there it counts for neither.
- A rift is marked by a diamond and a collision by a circle, on the timeline and, once they've happened, on the braid. There they're hollow, and shrink to cover at most 8% of it until you zoom in.

### Pointers and layout
- With Heat, Drop or Lift, the first finger, pen or main mouse button on the picture holds the tool, until it lifts or is cancelled. Another that lands meanwhile is ignored for as long as it's down, and a hovering mouse doesn't aim. The keys and controls still work, and a tap beside the picture leaves the torch lit. With Look, any fingers can pinch and drag.
- For half a second after a press closes the name box or the guide, a press within 30 pixels of it is ignored, however long it's held or dragged. A press beside the guide closes it too. Nothing is ignored after a key closes a box.
- A finger or pen moves a slider only on lifting, or after going over 20 pixels sideways, and not if the browser scrolls. The mouse and the keys work it at once.
- The table wraps long names, never scrolls sideways, and keeps its headings in view with nothing showing through. It has room for four rows of one line, or all of fewer, and in a short window the panel scrolls.
- The clock and the timeline lie beneath the picture. On a wide screen, the table and the news scroll by themselves, and messages appear at the top. Up to 1,000 pixels wide, the whole table scrolls with the page.

## What's proved, and what's only tested
To check it all, run `stet prove --thorough` and `stet test --thorough --scripts`, which needs Chromium and Python 3.

| Rule | Proved | Only tested |
|-|-|-|
| 1. Crust | Each block is in one place, in the planet and in the panel's figures. Time moves none to or from the tray. Drop and Lift follow their rules, and change no other continent. Continents never overlap. A block's thickness is its rock divided by its width. | Tests check drift, stretching and mountains, and that no crust passes through other crust. |
| 2. Heat | The ledger balances, and the panel is given its figures. Core, space, radioactivity and the torch each change only their own line, and the first two touch only the nearest layer. No cell gives more than it has. The torch cools nothing and moves no crust, and the other tools leave the heat alone. | Tests check how much heat moves. The proofs would hold if none did, apart from radioactivity. |
| 3. Rifts | A seam parts only if the step's currents overload it, and a continent with such a seam tears at one. A current that's the same everywhere tears nothing. Each rift and collision that a step announces really happened. | Tests check the formulas for the flow and its currents, that a step gets the chosen settings, and that a rift isn't shut by the next tear or by its own stretching. |
| 4. Names | No two continents or rows share a name. A name lasts as the rule says. The search finds the lowest free number. An announced rift has its continent's old name. | Tests check which name a new continent gets, and the headlines' words. |
| 5. Renaming | It changes just that name. In the present, it's refused just when the continent has gone, or the name is taken or the wrong length. | Tests check the name box, dropping spaces, counting characters, and that the planet then moves as it would have. |
| 6. The past | What's showing was once the present. Stops are kept as the rule says, and a replay skips nothing. Looking changes nothing, and every move in the past is refused. | Tests check that the page shows that moment, and a replay's pace. |
| 7. The future | Going on and starting again restore the very planet. The same moves at the same steps lead to the same planet, though no hand repeats them exactly. | |
| 8. The tally | Both tries are counted over the same ages, and this try from birth. A headline's stop is the last before its event. | Tests check the counts, the news and the marks. |
| 9. Stray presses | The rule for who holds the tool refuses a later finger. | Tests check that the page obeys it, and all of double clicks and swipes. |
| 10. The table | | Tests check it at nine sizes of window. |

**What the proofs leave out.** They don't cover headlines, dates, the table's thicknesses and bars, or how anything is drawn, except that at most six bursts of sparks are picked at once. They don't cover which rule a press or a key reaches, where a tool acts, or which continent is renamed. Nor do they cover a call that panics. Overflow, a bad index or a flow that isn't finite is checked as the page runs, and would stop the planet.

**Also only tested** are the picture, the braid, the controls, where plumes gather, and that the planet stays sound for a billion years at the ends of the controls. Names are tested to clear the land and each other for up to eight continents, and on one planet of over a dozen. The page is tested to grow by under 30 MB in 1,260 million years. That it doesn't stutter was only measured by hand.

**Never tried** are a real GPU, a real phone or its keyboard, a pen, and any browser but Chromium.

## Known limits
- Nothing is kept across a reload, and "New planet" doesn't ask first. "Start again" forgets every name that pupils gave.
- Plumes favor the biggest continent on average, and one planet or one minute may differ. Over the first eight planets, 25% of the rock beneath it is plume, against 10% beneath the sea. That's 12% against 8% with four continents dropped, where the sea sometimes wins, and 11% against 10% with heat trapping off.
- The guide's fifth experiment shows no difference on the opening planet, which tears 3 times in a billion years either way. The first sixteen planets have 49 rifts with heat trapping, and 31 without.
- After "New planet" with the GPU lost, the clock and the panels show the old planet until the GPU is back, and its continents can't be renamed.
- Holding P down pauses and plays by turns.
- Lift goes by the direction from the center, so a press in the core or in space lifts the continent that lies that way. A mouse lights it up first, but a finger gets no warning.
- On a phone, "This is the past" can cover the two buttons that it names, for about five seconds.
- A continent of under ten blocks has no name on the picture, even if it's been renamed. A crowded rim may lack room for long names, and on a phone they can end up over the wrong continent or the sea.
- Two names can look the same, and one can look blank, if odd characters are pasted in.
- The past takes about 20 MB at a billion years, and 22 MB from two billion on. Each second of torching adds about 6 KB until its stop goes, and every headline is kept.

## What's simplified
The mantle is 256 by 40 cells of equally stiff rock. The core reaches 60% of the way to the surface, where Earth's reaches 55%, and it never cools. The crust is drawn far too thick, with peaks and coasts shaped for show, so its area isn't exact. The years and degrees are roughly Earth's. The specks only show the flow, and going back doesn't put them where they were. The braid has a record for every 2.5 million years, so a strand starts at the first record after its drop, and ends at the last before its lift.

## The code
It's in site/src. Start at rules/planet.stet.

| Place | What's there |
|-|-|
| rules/ | This is the planet, with no page or GPU in it. |
| world, hand, timeline, chronicle | Every change is a move in world, and hand has the tools' moves. timeline keeps the past, and chronicle keeps the rifts and collisions. |
| report, overview | These work out what the panels and the timeline show. |
| grip | This decides which pointer holds the tool. |
| session/ | This has the page's state, and frames.stet has its loop. Views call only what's `pub`. |
| picture/ | This has the shaders and the labels. |
| app, views/ | These have the layout and the panels, which site/style.css styles. shield stops double clicks, and slider stops swipes. |
| testing/ | This has the tests' helpers. |

Claims are in the code that they're about, and tests are beside it. lesson.tests, names.tests and billion_years.tests span several modules. At the project's top, test/ has scripts that drive the built page, and proofs/ has saved proofs.

The page uses Stet's look, icons, data table, dialog, toasts, shortcuts and gestures, and zoomable's rules and buttons. It leaves out these parts:
- The `Zoomable` view is left out because a drag has to hold the torch, and the GPU redraws at each scale.
- range_slider has two thumbs, and extra/undo keeps a whole copy for every change.
- The data table's editing grid has no buttons for a finger, and the two accounts are sums and not tables.
- Tooltips aren't needed, since the chosen tool's hint is always shown.
