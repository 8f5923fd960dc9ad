#!/usr/bin/env -S python3 -B
"""Only the main mouse button uses a tool. A test tab has no middle button to try."""
from chromium import Page

with Page(1366, 768) as page:
    # It's in the mantle under Laurenzonia. The picture reaches 1.4 planet radii above its middle.
    spot = page.middle_of("canvas")
    spot["y"] -= page.run("one('canvas').clientHeight") / 2.8 * 0.8

    def press(button):
        for kind in ["mousePressed", "mouseReleased"]:
            page.call("Input.dispatchMouseEvent", type=kind, button=button, clickCount=1, **spot)
            page.settle()

    def readings():
        return page.texts(".heat dd, .crust dd, .continents td")

    at_birth = readings()
    assert at_birth[3] == "0" and len(page.texts(".continents progress")) == 4, at_birth
    for tool in ["Heat", "Drop", "Lift"]:
        page.click(tool)
        for button in ["right", "middle"]:
            press(button)
            assert readings() == at_birth and page.texts(".toast") == [], (tool, button)

        press("left")
        assert readings() != at_birth, tool
        page.click("Start again")
