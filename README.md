# Continents on a Slow Boil

A slice through a planet, for an earth science class. Hot rock rises from the core and cold slabs sink from the sea floor, dragging continents around the rim. They collide and pile up mountains, trap the heat beneath them, and tear apart over the plumes that gather there. A braid widens around the planet, and shows where each one has been for the last billion years. None of this is scripted: it all comes from the flow.

    stet run    # serves it at http://127.0.0.1:8080, for a browser that has WebGPU
    stet prove --thorough && stet test --thorough --scripts

## What you can do
- **Heat** the mantle, to start a plume, push a continent along or tear one from below.
- **Drop** a new continent into a sea, or **lift** one off the planet.
- **Look** closer, at the mountains and at the cracks that grow before a rift.
- Change the core's temperature or the crust's strength, or stop continents from trapping heat.
- Pause, speed up, or start a new planet. The guide has experiments to try, and the keys.

A continent of ten blocks or more has its name written above it. The name rises to clear any mountains, slides along the rim to clear other names, and has a dark backing where it lies over the braid.

A panel shows the heat ledger, the count of crust and the pull on each continent, so a class can check the rules as it plays.

## Where the plumes gather
With no slider touched, plumes gather beneath the biggest continent, because it traps heat.

| Share of the rock that is plume | Under the biggest continent | Under the sea |
|-|-|-|
| Left alone | 24.8% | 9.6% |
| Four continents dropped at the top, at the start | 12.3% | 7.8% |
| Left alone, heat trapping off | 11.2% | 9.5% |

A plume is where the mantle's middle layer is rising, and is over 150 °C hotter than that layer's median. The biggest continent has the most blocks at that moment. The shares are totals for the opening planet and the next seven, looked at every 5 million years for a billion years.

**One planet may differ,** and so may one minute. Left alone, the biggest continent's share ran from 1.2 to 4 times the sea's. A crowded planet shows the effect less, and now and then the sea wins there. The next 24 planets came to 19% against 10% when left alone, and 12% against 8% with four dropped.

Left alone, the first eight average about five collisions and four rifts. The opening one has a collision after 5 seconds, and a rift after 37.

## The rules, and what's proved
**The amount of continental crust never changes.** The brief also lets pupils drop new continents, so those come from a tray of spare crust, and lifted ones go back to it. It's proved that:
- Each of 160 equal blocks is always in exactly one place, in a continent or in the tray.
- The passing of time never moves a block to or from the tray.
- However a block is squeezed or stretched, its thickness is its rock divided by its width, to the meter.

**Heat is accounted for exactly, from core to space.** It's kept in whole units. It's proved that:
- The heat in the mantle, plus what has gone to space, equals what it started with, plus what came from the core, from radioactivity and from pupils. That's also true of the figures that the panel is given.
- What one cell passes, the other gets, and no cell gives more than it has.
- The core trades heat only with the deepest layer. Space only takes heat, and only from the top layer.

**A continent splits only where the flow pulls harder than its strength.** For any currents, it's proved that:
- When a continent is checked for a rift, it tears only at a seam whose pull is greater than its strength. If it has such a seam, it does tear.
- Drifting, colliding, and dropping or lifting another continent never take one apart.
- A current that's the same everywhere never tears one, however fast it is.

## What's only tested
- The flow, and how much heat moves at each step. Those use floats. Warm rock rises, cool rock sinks, and a large continent warms the rock beneath it.
- That plumes gather beneath the biggest continent, on the eight planets above and on twelve that are drawn at random.
- That each step checks every continent, against the flow's own currents and the strength that was chosen.
- The formula for strength, which goes with thickness, and is halved by the fresh scar of a collision.
- That continents don't overlap, that new ones land in open sea, and that collisions raise mountains.
- That no land or other name is behind a name, for rows of up to eight continents on a canvas of 600 pixels or more. On a phone, a crowded rim may not have room for them all.
- The picture, the controls and the words. Tests open the page with a GPU, and look for the core, a plume, a slab, the specks, the sea, the rays, the continents, cracks, snow, a rift's flash and the braid. That GPU is drawn in software, and the page hasn't been tried on a real one.

## What's simplified
The mantle is 256 by 40 cells of equally stiff rock. The core reaches 60% of the way to the surface, where Earth's reaches 55%. It stays at the temperature that it's set to, and never runs out. The crust is drawn many times too thick, and its peaks and coasts are shaped for show, so its area in the picture isn't exact. The years and degrees are roughly Earth's, and aren't calibrated.

## The code
It's in site/src. rules/ has the planet, with no page or GPU in it, so start at rules/planet.stet. The proofs are in heat, block, continent and crust. picture/ has the shaders, views/ has the panels, and session.stet runs the loop.

The page uses Stet's look, icons, data table, dialog, toasts, shortcuts and gestures, and zoomable's rules and buttons. It leaves out the `Zoomable` view, since a drag has to hold the torch, and the GPU redraws the picture sharply at each scale. The heat and crust accounts are sums rather than tables, so they're plain lists. There are no tooltips, since the chosen tool's hint is always shown.
