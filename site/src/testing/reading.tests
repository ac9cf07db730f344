// Reading the page's words and controls.
import test_tabs { BrowserTab, css }
import ../map/opening { holly }
import ./page { slider }

pub fn tool_in_hand(tab: BrowserTab) -> List<Text> { tab.texts(css(".tools [aria-pressed=true]")) }

pub fn tip_of_undo(tab: BrowserTab) -> Text? { tab.attribute("Undo", "data-tip") }

// The lessons on the card that's open, as their buttons are labeled.
pub fn lessons_shown(tab: BrowserTab) -> List<Text> {
  List.filled_by(tab.count(css(".heard > li > .tile")), row => {
    tab.name_of(css(".heard > li:nth-child({row + 1}) > .tile"))
  })
}

// How the diary begins its line for the usual first lesson.
pub const hollys_line = "Year 61 | “tro-wa”, opening, to {holly.title}"

// The diary's lines, each as its year, its work and any counts.
pub fn diary_lines(tab: BrowserTab) -> List<Text> {
  List.filled_by(tab.count(css(".diary li")), row => {
    tab.texts(css(".diary li:nth-child({row + 1}) :is(time, .work, .standing)")).join(" | ")
  })
}

pub fn marked_years(tab: BrowserTab) -> List<Int> {
  List.filled_by(tab.count(css(".marks span")), k => {
    label = tab.name_of(css(".marks span:nth-child({k + 1})"))
    label.strip_prefix("Your work in year ")?.to_int() else panic("a mark has no year")
  })
}

// The timeline's first and last years. Today is one stop further on.
pub fn timeline_years(tab: BrowserTab) -> (Int, Int) {
  (first, today) = (tab.attribute(slider, "min")?.to_int(), tab.attribute(slider, "max")?.to_int())
  (first else panic("it has no first year"), (today else panic("it has no last")) - 1)
}

// What the timeline is set to, such as "Year 30" or "Today".
pub fn timeline_stop(tab: BrowserTab) -> Text? { tab.attribute(slider, "aria-valuetext") }

// Whether the commonest songs are those of an island that has been left alone.
pub fn is_untouched_year_71(tab: BrowserTab) -> Bool {
  is_year_71_with(tab, 19, [37, 36, 34, 28, 17, 16])
}

pub fn is_year_71_with(tab: BrowserTab, songs: Int, commonest: [Int]) -> Bool {
  tab.texts(css(".dialects h3")) == ["Commonest of {songs} songs in year 71"]
    and tab.texts(css(".dialects .count")) == commonest.map(birds => "{birds} birds")
}
