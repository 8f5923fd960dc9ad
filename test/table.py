#!/usr/bin/env -S python3 -B
"""The table of continents can be read where scroll bars take up room, as a test tab's don't."""
from chromium import Page

TABLE = "one('.continents > div')"

HELPERS = """
// Whether none of an element is cut off, by the window or by anything that it's in.
window.showsWhole = element => new Promise(answer => {
  const observer = new IntersectionObserver(([{ boundingClientRect: box, intersectionRect: seen }]) => {
    observer.disconnect();
    answer(box.width - seen.width < 1 && box.height - seen.height < 1);
  });
  observer.observe(element);
});
"""


def shows_whole(page, target):
    return page.run(f"showsWhole(one({target!r}))")


def scrolls_sideways(page):
    return page.run(f"{TABLE}.scrollWidth > {TABLE}.clientWidth")


def a_pull_of_81_percent_leaves_a_fifth_of_its_bar(page):
    bar = "[aria-label='Pull on Pilrentia']"
    page.slide("Timeline", 110)
    assert page.run(f"[all('progress').length, one({bar!r}).value]") == [9, 81]
    for size in [(1366, 768), (1366, 650), (1024, 600)]:
        page.resize(*size)
        assert page.run(f"{TABLE}.offsetWidth > {TABLE}.clientWidth"), "there's no scroll bar"
        page.run(f"one({bar!r}).closest('tr').cells[0].scrollIntoView({{ block: 'nearest' }})")
        assert not scrolls_sideways(page), size
        assert shows_whole(page, bar) and shows_whole(page, ".continents th:last-child span"), size


with Page(1366, 768) as page:
    page.run(HELPERS)
    page.slide("Crust strength", 25)
    page.click("Start again")
    page.run_to(140)
    a_pull_of_81_percent_leaves_a_fifth_of_its_bar(page)
