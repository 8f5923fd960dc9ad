#!/usr/bin/env -S python3 -B
"""A second tap that lands before the name box has gone does nothing.

A renaming waits for the next frame, and a tap goes to whatever is there when the finger lifts.
"""
from chromium import Page

with Page(390, 740, is_phone=True) as page:
    def touch(kind, *spots):
        page.call("Input.dispatchTouchEvent", type=kind, touchPoints=spots)

    page.click("Rename Kalahari")
    spot = page.middle_of("Rename")
    page.run(f"scrollBy(0, {page.middle_of('Crust strength')['y'] - spot['y']})")
    page.settle()

    page.run("holdsFrames = true")
    touch("touchStart", spot)
    touch("touchEnd")
    page.settle()
    touch("touchStart", spot)
    assert page.run("all('dialog').length") == 1
    page.run("holdsFrames = false")
    page.wait_for("!one('dialog')")
    touch("touchEnd")
    page.settle()

    assert page.run(f"document.elementFromPoint({spot['x']}, {spot['y']}) == one('Crust strength')")
    assert page.texts(".experiments b") == ["4,000 °C", "100%"], page.texts(".experiments b")
