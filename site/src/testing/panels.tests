// Reading the page's figures and words.
import test_tabs { BrowserTab, css }

// The page's clock, in millions of years.
pub fn age(tab: BrowserTab) -> Int {
  tab.texts(css(".age b"))[0].replace(",", "").to_int() else panic("not a number")
}

pub fn is_paused(tab: BrowserTab) -> Bool { tab.attribute("Pause", "aria-pressed") == "true" }
pub fn is_past(tab: BrowserTab) -> Bool { tab.is_visible(css(".past-notice")) }

pub fn heat_figures(tab: BrowserTab) -> List<Int> {
  tab.texts(css(".heat dd")).map(text => text.replace(",", "").to_int() else panic("not a number"))
}

pub fn from_you(tab: BrowserTab) -> Int { heat_figures(tab)[3] }
pub fn in_mantle(tab: BrowserTab) -> Int { heat_figures(tab)[6] }

// Radioactivity adds the same at each step, so it's a finer clock than the page's.
pub fn steps_taken(tab: BrowserTab) -> Int { heat_figures(tab)[2] / (8 * 10_240) }

// The blocks that are afloat, in the tray, and in all.
pub fn crust_figures(tab: BrowserTab) -> List<Text> { tab.texts(css(".crust dd")) }

// All that the page says of the moment that's showing.
pub fn figures(tab: BrowserTab) -> List<Text> {
  tab.texts(css(".age, .experiments b, .heat dd, .crust dd, .continents td, .slice > span"))
    + ["{tab.is_checked("Continents trap heat")}"]
}

// Where there are two counts, this try's comes first.
pub fn tally(tab: BrowserTab) -> Text {
  "{tab.texts(css(".tally .note"))[0]}: {tab.texts(css(".tally td")).join(" ")}"
}

// Each row's name and blocks.
pub fn continents(tab: BrowserTab) -> Text {
  tab.texts(css(".continents td:nth-child(-n + 2)")).join(" ")
}

// They go clockwise from the top of the planet.
pub fn names_on_picture(tab: BrowserTab) -> List<Text> { tab.texts(css(".label-continent")) }

// Each headline's age and then its words, newest first.
pub fn news(tab: BrowserTab) -> List<Text> { tab.texts(css(".news span")) }

// Only their ages.
pub fn headlines(tab: BrowserTab, selector: Str = "button") -> List<Text> {
  tab.texts(css(".news {selector} span:first-child")).map(text => text.replace(" Myr", ""))
}
