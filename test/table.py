#!/usr/bin/env -S python3 -B
"""The table of continents can be read where scroll bars take up room, as a test tab's don't."""
import time
from chromium import Page

TABLE = "one('.continents > div')"

# The smallest, both sides of each change of layout, and some laptops.
WINDOWS = [
    (320, 500), (620, 500), (621, 500), (1000, 500), (1001, 500),
    (1280, 600), (1366, 650), (1366, 768), (1920, 1080),
]

HELPERS = """
// Whether none of an element is cut off, by the window or by anything that it's in.
window.showsWhole = element => new Promise(answer => {
  const observer = new IntersectionObserver(([{ boundingClientRect: box, intersectionRect: seen }]) => {
    observer.disconnect();
    answer(box.width - seen.width < 1 && box.height - seen.height < 1);
  });
  observer.observe(element);
});

// The cells whose words or bar reach out of the cell, or beyond the side of the table or window.
window.cutAtSide = () => all(".continents :is(th, td)").filter(cell => {
  const contents = new Range(), table = one(".continents > div");
  contents.selectNodeContents(cell);
  const { left, right } = contents.getBoundingClientRect(), room = cell.getBoundingClientRect();
  const edge = table.getBoundingClientRect().left + table.clientWidth;
  return left < room.left - 0.5 || right > Math.min(room.right, edge, visualViewport.width) + 0.5;
}).map(cell => cell.outerHTML);

// How many pixels the table lacks for its headings and four rows of one line, or all of fewer.
window.roomLacking = () => {
  const table = one(".continents table"), has = table.parentElement.clientHeight;
  return (table.ariaRowCount - 1 < 4 ? table.offsetHeight : table.tHead.offsetHeight + 4 * 25) - has;
};

// A long table draws only the rows near the view, so this goes down them in turn.
window.rowsOutOfReach = async () => {
  const missed = [];
  one(".readings").scrollTop = one(".continents > div").scrollTop = 0;
  one(".continents").scrollIntoView({ block: "start" });
  await frame().then(frame);
  for (let index = 2; index <= one(".continents table").ariaRowCount; index++) {
    const row = one(`.continents tr[aria-rowindex="${index}"]`), name = row.querySelector("button");
    row.scrollIntoView({ block: "nearest" });
    const isWhole = await showsWhole(row), { x, top, bottom } = name.getBoundingClientRect();
    const canPress = [top + 2, bottom - 2].every(y => document.elementFromPoint(x + 9, y) == name);
    if (!isWhole || !canPress) missed.push(name.textContent);
  }
  return missed;
};
"""


def shows_whole(page, target):
    return page.run(f"showsWhole(one({target!r}))")


def scrolls_sideways(page):
    return page.run(f"{TABLE}.scrollWidth > {TABLE}.clientWidth")


def a_short_window_shows_all_four_opening_rows(page):
    for size in [(1280, 600), (1280, 500)]:
        page.resize(*size)
        page.run(f"{TABLE}.scrollIntoView({{ block: 'nearest' }})")
        whole = page.run("Promise.all(all('.continents tr').map(showsWhole))")
        assert whole == [True] * 5, (size, whole)
        for name in ["Laurenzonia", "Siberia", "Kalahari", "Pilbara"]:
            page.click(f"Rename {name}")
            assert page.run("one('New name').value") == name
            page.call("Input.dispatchKeyEvent", type="keyDown", key="Escape", windowsVirtualKeyCode=27)
            page.wait_for("!one('dialog')")

        page.run("one('.news').scrollIntoView({ block: 'nearest' })")
        assert shows_whole(page, ".news")


def a_pull_of_81_percent_leaves_a_fifth_of_its_bar(page):
    bar = "[aria-label='Pull on Pilrentia']"
    page.slide("Timeline", 110)
    assert page.run(f"[all('progress').length, one({bar!r}).value]") == [9, 81]
    for size in [(1366, 768), (1366, 650), (1024, 600)]:
        page.resize(*size)
        assert page.run(f"{TABLE}.offsetWidth > {TABLE}.clientWidth"), "there's no scroll bar"
        page.run(f"one({bar!r}).closest('tr').cells[0].scrollIntoView({{ block: 'nearest' }})")
        assert not scrolls_sideways(page), size
        assert shows_whole(page, bar) and shows_whole(page, ".continents th:last-child span"), size


def headings_when_scrolled(page, pixels):
    """A picture of every pixel that the headings touch."""
    page.run(f"{TABLE}.scrollTop = {pixels}; frame().then(frame)")
    clip = page.run(f"""(() => {{
      const {{ x, y }} = {TABLE}.getBoundingClientRect(), height = one(".continents th").offsetHeight;
      return {{ x, y: Math.floor(y), width: {TABLE}.clientWidth, height: height + 1, scale: 1 }};
    }})()""")
    return page.call("Page.captureScreenshot", clip=clip)["data"]


def the_headings_look_the_same_over_eleven_rows(page):
    page.resize(1366, 768)
    page.slide("Timeline", 130)
    assert page.run("all('progress').length") == 11
    assert headings_when_scrolled(page, 0) == headings_when_scrolled(page, 50)
    page.run(f"{TABLE}.scrollTop = {TABLE}.scrollHeight")
    assert shows_whole(page, ".continents tr[aria-rowindex='12']")


def rename(page, name, new_name):
    page.click(f"Rename {name}")
    page.call("Input.insertText", text=new_name)
    page.click("Rename")
    page.wait_for(f"one({'Rename ' + new_name!r})")
    time.sleep(0.6)  # Until then, the button's spot can't be pressed again.


def it_can_be_read_in_every_window(page):
    for has_bars in [False, True]:
        page.call("Emulation.setScrollbarsHidden", hidden=not has_bars)
        for size in WINDOWS:
            page.resize(*size)
            where = (size, has_bars)
            assert not scrolls_sideways(page), where
            assert (cut := page.run("cutAtSide()")) == [], (where, cut)
            assert (lacking := page.run("roomLacking()")) <= 0, (where, lacking)
            assert (missed := page.run("rowsOutOfReach()")) == [], (where, missed)
            if has_bars and page.run(f"{TABLE}.scrollHeight > {TABLE}.clientHeight"):
                looks = {headings_when_scrolled(page, pixels) for pixels in [0, 11, 37, 70, 999]}
                assert len(looks) == 1, where


with Page(1366, 768) as page:
    page.run(HELPERS)
    a_short_window_shows_all_four_opening_rows(page)

    page.resize(1366, 768)
    page.run_to(30)
    for name in ["Laurenzonia", "Sibehari", "Pilbara"]:
        rename(page, name, name[0] + "W" * 19)
    it_can_be_read_in_every_window(page)

    page.slide("Crust strength", 25)
    page.click("Start again")
    page.run_to(140)
    a_pull_of_81_percent_leaves_a_fifth_of_its_bar(page)
    the_headings_look_the_same_over_eleven_rows(page)

    page.click("Back to now")
    rename(page, page.texts(".continents button")[1], "W" * 20)
    it_can_be_read_in_every_window(page)
