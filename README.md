# Continents on a Slow Boil

A slice through a planet, for an earth science class. Hot rock rises from the core and cold slabs sink from the sea floor, dragging continents around the rim. They collide and pile up mountains, trap the heat beneath them, and tear apart over the plumes that gather there. A braid widens around the planet, and shows where each one has been for the last billion years. None of this is scripted: it all comes from the flow.

    stet run    # serves it at http://127.0.0.1:8080, for a browser that has WebGPU
    stet prove --thorough && stet test --thorough --scripts    # needs Chromium and Python 3

## What you can do
- **Heat** the mantle, to start a plume, push a continent along or tear one from below.
- **Drop** a new continent into a sea, or **lift** one off the planet.
- **Look** closer, at the mountains and at the cracks that grow before a rift.
- Give a continent a name of your own, by pressing its name in the table.
- Change the core's temperature or the crust's strength, or stop continents from trapping heat.
- Pause, speed up, or start a new planet. The guide has experiments to try, and the keys.
- Go back in time, watch it again, or try it another way and compare the counts.

A press on the planet does nothing while the browser has no GPU.

The torch warms rock toward 4,500 °C, whatever the settings. So it adds little where the mantle is nearly that hot, as it gets with the hottest core, the strongest crust and the tray emptied.

**One finger holds the tool.** With Heat, Drop or Lift, that's the first finger, pen or main mouse button to go down on the picture, until it lifts or is cancelled. Any other that lands there meanwhile does nothing for as long as it's down, even after the first has gone, and a mouse that's only hovering doesn't aim. The keys and the controls still work, and a tap beside the picture doesn't put the torch out. With Look, any fingers can pinch and drag.

**Closing a box changes nothing beneath it.** For half a second after a press closes the name box or the guide, another press within 30 pixels of it does nothing, however long it's held and wherever it's dragged. That includes a press beside the guide, which closes it too. A press elsewhere or later works, and so does any press after a key has closed the box.

**Scrolling the page changes nothing.** A finger or pen that lands on a slider moves it only on lifting, or once it has gone over 20 pixels sideways. If the browser takes it for a scroll, the settings, the moment that's showing and the pause stay as they were. The mouse and the keys work a slider at once.

**Each continent has a name of its own.** It's named when it comes to be, on a new planet or by a drop, a rift or a collision, for the homelands that it's made of. If a continent afloat has that name, it takes the lowest free number from 2, as in "West Kalahari 2". It keeps the name until it's renamed, tears, collides or is lifted, and the name is then free at once, even for its own parts. After a rift the western side is named first, and the events of one step are taken one at a time, rifts first. A headline has the names from just before its event, and never changes. The table, its pull bars and the picture all use the same name, and the table wraps one that's too wide.

**Pupils can rename a continent.** Pressing a name in the table pauses the planet, and opens a box with that name selected. Enter or "Rename" gives the continent what was typed, and Escape or "Cancel" leaves it as it was. The planet stays paused. Renaming changes nothing else, and new continents are still named for their homelands.
- Spaces at the ends are dropped, and several in a row become one. What's left must be 1 to 20 characters, and is shown as plain text.
- A character is what a reader sees as one, such as an emoji, or a letter with its accent however that was typed. Any kind of space counts as a space, and invisible characters that stand alone are dropped.
- A name that another continent afloat has is refused. Capitals count, so "OZ" isn't "Oz".
- The table can be a fifth of a second behind the planet. If no continent has the name and the very blocks of the row that was pressed, it has gone, and nothing is renamed.
- A refusal says why, and leaves the box open. A press outside the box does nothing.
- A renaming is part of the past, like a drop. Earlier stops have the old name, a replay renames it again, and going on from before it or starting again forgets it. In the past, pressing a name only pauses and raises a message.

A continent of ten blocks or more has its name written above it, whoever named it. The name rises to clear any mountains, slides along the rim to clear other names, and has a dark backing where it lies over the braid.

A panel shows the heat ledger, the count of crust and the pull on each continent, so a class can check the rules as it plays.

**Every row of the table can be read whole and pressed,** in any window from 320 pixels wide and 500 high, whether or not scroll bars take up room. The table never scrolls sideways, and when it scrolls down its headings stay in view, with nothing showing through. It always has room for them and four rows of one line, or all of its rows if there are fewer. In a short window the panel scrolls to reach it and the news. Up to 1,000 pixels wide, the table is at its full length and scrolls with the page.

## Going back in time
**Look back.** The timeline has a stop at each multiple of 10 million years in the last billion, and one for now. Choosing a past stop pauses, and shows the planet and its settings as it first reached that age, before anything was done there. In the past the settings are locked, and Heat, Drop and Lift only raise a message. "Back to now" returns to the present, paused.

**Watch it again.** Playing from the past replays every step, torching, drop, lift, renaming and change of setting, and pauses on reaching now.

**Try it another way.** "Go on from here" makes the moment that's showing the present, paused, and what came after is forgotten. "Start again" does that from the planet's birth, and keeps the settings that are showing. The run that was left becomes the last try, unless no time had passed in it. New planet keeps the settings that are showing, and forgets the timeline and the last try.

**The tally** counts rifts and collisions from birth to now. With a last try it counts both tries, from the age where they parted to the latest that both have reached, and also gives this try's counts from birth to now. Looking back doesn't change it.

**The news** has every headline since the oldest stop, and always the latest six. Those later than the moment that's showing are dimmed. Pressing one goes to the last stop before its event, unless that stop has gone. Each rift and collision is marked on the timeline, and on the braid unless it's still to come. A rift is a diamond and a collision is a circle. On the braid they're hollow, and on a busy planet they shrink until together they reach over no more than 8% of it. Zooming in brings them back to full size.

The smaller rules:
- A stop that has gone stays gone, even after going on from an earlier age.
- When now is exactly on a stop and nothing has been done there, they're one stop, and it isn't the past. After "Start again" or New planet, the stop at 0 has the settings that were kept.
- An event on the very step of a stop has already happened there. So its headline goes to the stop before, and if two tries part there it counts for neither.
- What was done while the clock was stopped is replayed quickly, at up to 16 frames' worth of torching, or one click, in each frame.
- A torch that's held in the past goes out, so it can't warm the present when a replay ends.
- The specks in the mantle only show the flow, and aren't put back where they were.
- The timeline lies beneath the picture, with the clock. On a wide screen the table and the news scroll by themselves, and messages appear at the top, clear of the news.

**The past takes about 20 MB of memory** once the planet is a billion years old, and about 22 MB from two billion on, as measured in Chromium. Nearly all of it is 101 copies of the planet, one for each stop, which share the braid's records. A replay works out the moments between them again. Each second of torching adds about 6 KB until its stop goes, and every headline is kept for the tally, at a few hundred in a billion years on the busiest planet. Keeping a stop takes about a millisecond, which is less than a step.

## Where the plumes gather
With no slider touched, plumes gather beneath the biggest continent, because it traps heat.

| Share of the rock that is plume | Under the biggest continent | Under the sea |
|-|-|-|
| Left alone | 24.8% | 9.6% |
| Four continents dropped at the top, at the start | 12.3% | 7.8% |
| Left alone, heat trapping off | 11.2% | 9.5% |

A plume is where the mantle's middle layer is rising, and is over 150 °C hotter than that layer's median. The biggest continent has the most blocks at that moment. The shares are totals for the opening planet and the next seven, looked at every 5 million years for a billion years.

**One planet may differ,** and so may one minute. Left alone, the biggest continent's share ran from 1.2 to 4 times the sea's. A crowded planet shows the effect less, and now and then the sea wins there. The next 24 planets came to 19% against 10% when left alone, and 12% against 8% with four dropped.

Left alone, the first eight average about five collisions and four rifts. The opening one has a collision after 5 seconds, and a rift after 37.

## The rules, and what's proved
**The amount of continental crust never changes.** The brief also lets pupils drop new continents, so those come from a tray of spare crust, and lifted ones go back to it. The tray counts as crust. It's proved that:
- Each of 160 equal blocks is always in exactly one place, in a continent or in the tray.
- The crust that the panel is given comes to 160 blocks too, each of them once, and its continents' sizes add up to what's afloat.
- The passing of time never moves a block to or from the tray.
- A drop makes one continent in open sea, from the first 16 blocks in the tray or all that are left. It's refused only if the tray is empty or no sea is wide enough, and the search for a place finds the nearest room there is.
- A lift takes the whole continent that's there. Neither a drop nor a lift changes another continent, and one that's refused changes nothing.
- No two continents overlap, on a new planet or after any step, drop or lift.
- However a block is squeezed or stretched, its thickness is its rock divided by its width, to the meter.

**Heat is accounted for exactly, from core to space.** It's kept in whole units. It's proved that:
- The heat in the mantle, plus what has gone to space, equals what it started with, plus what came from the core, from radioactivity and from pupils. The panel is given those same figures, line for line.
- A new planet's ledger has only its starting heat. A step leaves that line and "From you" alone, adds the same radioactivity each time, and takes nothing back from space.
- The torch cools no rock, moves no crust, and changes only "From you", by just what the rock gains. Dropping, lifting and looking leave the heat and its ledger as they were.
- What one cell passes, the other gets, and no cell gives more than it has. Moving heat between cells changes no line.
- The core trades heat only with the deepest layer, and on its own line. Space only takes heat, only from the top layer, and on its own line.

Those proofs would also hold if no heat moved, apart from radioactivity. How much does is only tested.

**A continent splits only where the flow pulls harder than its strength.** It's proved of each step of the whole planet that:
- Its currents are worked out from its flow, and its flow from the mantle's heat and the continents' braking. Those two formulas are only tested.
- Two neighboring blocks stay joined, unless those currents pull on their seam harder than its strength, at the setting that the step is given.
- Every continent that has such a seam tears, at one of them. Its two parts are then continents of their own, unless there's a collision in the same step.
- A tear pushes no continent into another.
- Each rift that the step announces is such a tear, and each collision is between continents that had run into each other.

It's also proved that a current that's the same everywhere never tears a continent, however fast it is. A seam's strength is the chosen percentage of its weaker side's, which goes with thickness, and is halved by the fresh scar of a collision.

Rifts aren't held open, so the flow or a neighbor may close one.

**No two continents afloat have the same name, and a name lasts.** It's proved that:
- No two continents ever share a name, and nor do two of the rows that the table is given. Names can still look alike, as with a letter from another alphabet, or an invisible character that's joined to a letter.
- A step leaves each continent its name, unless it tears or collides. The torch, a drop and a lift rename none.
- The search for a free name keeps the plain one if it can, and otherwise finds the lowest free number from 2.
- Each rift that a step announces has the name that its continent had before it tore.

**Renaming moves no crust and no heat, and leaves every other continent its name.** It's proved that:
- A renaming changes one continent's name, and nothing else about the planet. One that's refused changes nothing.
- In the present, it's refused just when that continent has gone, or the new name, less its spare spaces, isn't 1 to 20 characters or is another continent's. Otherwise the continent gets that name.

That the planet then moves exactly as it would have is only tested, and so are dropping the spaces and counting the characters.

**A finger that lands while another holds the tool changes nothing.** It's proved that the rule for who holds the tool gives it to the first to press, until that one lifts. It refuses a later one's press, moves and lift, even after the first has gone. That the page always obeys that rule is only tested.

**A past moment is exactly the planet that was, and looking at it changes nothing.** It's proved that:
- Whatever moment is showing, chosen or replayed, is identical to one that was the present in this run: the whole planet, with its heat, crust and braid, and its settings. A replay goes through those moments in order, and skips none.
- There's a stop at each multiple of 10 million years since the oldest, which has the planet as it first reached that age, and choosing it shows that. A stop goes only once it's over a billion years old, or is later than the moment that a class goes on from.
- Choosing a stop, replaying and going back to now change nothing but which moment is showing. While the past is showing, every step, tool, renaming and change of setting is refused, and changes nothing.

**Going on with the same settings and actions gives the same future.** It's proved that:
- "Go on from here" makes the present identical to the moment that was showing. "Start again" makes it the planet at its birth, with the settings that were showing.
- From the same moment, the same steps, tools, renamings and changes of setting always lead to the same planet. They have to come at the very same steps, and the torch at the same places and for as long, which no hand repeats exactly.

**The tally compares like with like.** It's proved that both tries are counted over the same ages, and that this try's total runs from birth to now. It's also proved that the stop that's picked for a headline is the last before its event. That the counts are right, and that the tally and the news get the right events and ages, is only tested.

**Where the proofs stop.** They cover the rules above, and the panel's figures for heat and for blocks. They don't cover its headlines, dates, thicknesses or pull bars, or anything that's drawn. Nor do they cover what a press or a key sets off: which rule it reaches, where a tool acts, or which continent is renamed. They also say nothing of a call that panics. Overflow, a bad index and a flow that isn't finite are checked as the page runs, wherever they aren't ruled out, and would stop the planet.

## What's only tested
- The flow, its currents, and how much heat moves at each step. Those use floats. Warm rock rises, cool rock sinks, and a large continent warms the rock beneath it.
- That plumes gather beneath the biggest continent, on the eight planets above and on twelve that are drawn at random.
- That the opening planet stays sound at the ends of the controls. It runs for a billion years with the tray emptied, the core at 2,500 or 5,500 °C, the crust at 25% or 300%, and heat trapping on or off. No rock overheats or is drained of heat, and no continent jumps into another. The same holds after half the mantle is torched at once. With the hottest core and the weakest crust, it tears over ten times as often as at the opening settings.
- That each step gets the settings that were chosen, and that each figure is shown on its own line. Tests compare the page with a twin of its planet.
- How fast continents drift and stretch, and that collisions raise mountains.
- That no crust passes through other crust, in rows of continents with any currents of up to 300 km a step.
- That a rift isn't closed by the next tear, or by the stretching of its own sides. The flow can close it later, and a neighbor that runs into one side can close it at once.
- Which name a new continent gets, and the words of each headline. Tests compare the table's rows and the headlines with a slow model, after any drops, lifts, renamings, torching and steps, and read the names back from the page.
- That names make no difference to how the planet moves. Eight planets are shattered, renamed at every turn, and compared with twins that weren't renamed.
- The name box. Tests work it by mouse, finger and keys, in the past, on a continent that has just collided and with the GPU lost. They also check that four of the longest and widest names fit the table, the picture and the news, at 1366 and 320 pixels. No test has a phone's own keyboard.
- That a double click or tap doesn't go through a box. Tests close one over each kind of control, by mouse and by finger, and try both sides of the 30 pixels and the half second. A script has the second tap land before a slow frame has closed the box.
- That a swipe to scroll changes nothing. Tests draw swipes from each slider, in the present and during a replay, and look at the page before, during and after each. They use Chromium's touch, and no real phone.
- That the table can be read. A test tab's scroll bars take up no room, so a script opens the built page in plain Chromium. It reaches every row at nine sizes of window, with and without scroll bars, and compares pictures of the headings as the rows pass beneath.
- That the page ignores a stray finger. Tests play scrambles of three fingers, a mouse and the keys, and compare the page with one that only the tool's holders touched. No test uses a pen.
- That the braid has each homeland's strands where its crust was. Tests read rings of the picture at many ages: across rifts, drops and lifts, and after 1,260 million years, when the oldest records have gone, with the GPU lost and found too. They skip what's under a label or a mark, within a few pixels of a strand's edge, or in the last 30 million years or the fading outer rim.
- That the page shows the past. Tests play the ticket's eight cases on it, work the timeline by mouse, finger and keys, and compare a stop's figures and picture with those that there were. They also compare the timeline and its headlines with a slow model that keeps every moment, after any actions, trips and replays.
- Which headlines are listed and dimmed, where the marks are, the pace of a replay, and what's in view at 1366 by 768.
- That the page grows by less than 30 MB in 1,260 million years. That it doesn't stutter was only measured by hand: on a hot, weak planet a billion years old, a frame's scripts take as long as they did without a timeline.
- That a thread of the braid is broken just where its block has been in the tray, after any drops, lifts and torching.
- That no land or other name is behind a name, for rows of up to eight continents on a canvas of 600 pixels or more. The same goes for one hot planet that breaks into over a dozen, on a phone's canvas too. A rim that's more crowded than that, or has many long names from pupils, may not have room for them all.
- The rest of the picture, the controls and the words. Tests open the page with a GPU, and look for the core, a plume, a slab, the specks, the sea, the rays, the continents, cracks, snow and a rift's flash. That GPU is drawn in software, and the page hasn't been tried on a real one.

## Known limits
- Neither a planet nor its past is kept across a reload, and New planet doesn't ask first.
- After New planet with the GPU lost, the clock and the panels still show the old planet until the GPU is back, and its continents can't be renamed.
- Holding P down pauses and plays by turns, as the key repeats.
- Lift goes by the direction from the planet's center, so a press in the core or far out in space lifts the continent that lies that way. A mouse lights it up first, but a finger gets no warning.
- On a phone, the message "This is the past" can cover "Go on from here" and "Back to now", which it says to press, for about five seconds.
- The guide's fifth experiment shows no difference on the opening planet, which tears 3 times in a billion years either way. The first sixteen planets come to 49 rifts with heat trapping, and 31 without.
- "Start again" forgets every name that pupils gave.
- A continent of under ten blocks has no name on the picture, even if it's been renamed. On a phone, long names on a crowded rim can end up over the wrong continent, or over the sea.
- Two names can look the same, and one can look blank, if odd characters are pasted in.

## What's simplified
The mantle is 256 by 40 cells of equally stiff rock. The core reaches 60% of the way to the surface, where Earth's reaches 55%. It stays at the temperature that it's set to, and never runs out. The crust is drawn many times too thick, and its peaks and coasts are shaped for show, so its area in the picture isn't exact. The years and degrees are roughly Earth's, and aren't calibrated.

The braid has a record for every 2.5 million years, so a strand starts at the first record after its drop, and ends at the last before its lift.

## The code
It's in site/src. rules/ has the planet, with no page or GPU in it, so start at rules/planet.stet. The claims are in planet, heat, convection, crust, continent, block and atlas, and outside rules/ in hand, grip, report, world, timeline, chronicle and overview. timeline.stet keeps the past, and every change to the page's planet is a move that's made through it. proofs/ at the top has the longer proofs that `stet prove` has saved. picture/ has the shaders, views/ has the panels, and session.stet runs the loop. Stray presses are stopped by views/shield.stet, and swipes by views/slider.stet. test/ at the top has the scripts that drive the built page.

The page uses Stet's look, icons, data table, dialog, toasts, shortcuts and gestures, and zoomable's rules and buttons. It leaves out the `Zoomable` view, since a drag has to hold the torch, and the GPU redraws the picture sharply at each scale. The sliders are the browser's own, since range_slider has two thumbs, and the timeline doesn't use extra/undo, which keeps a whole copy for every change. A name is changed in a dialog, since the data table's grid is for editing cells as a spreadsheet does, with no buttons for a finger. The heat and crust accounts are sums rather than tables, so they're plain lists. There are no tooltips, since the chosen tool's hint is always shown.
