// What a page test reads back from a tab.
import json
import test_tabs { BrowserTab, css }
import ./fault { Kind }
import ./pitch { Band }
import ./profile { Profile }

// The saved profile. A new one mustn't stand in for none, or a failure to save could pass.
pub fn kept(tab: BrowserTab) -> Profile {
  json.decode<Profile>(tab.stored(:local, "profile") else panic("no profile has been saved"))
}

// How many answers are saved in each ended session.
pub fn ended_sizes(tab: BrowserTab) -> List<Int> {
  kept(tab).sessions.ended.map(it => Int(it.entries.size))
}

// The lift that each ladder is due at, from the lowest band up, with peaks before whines.
pub fn ladders(tab: BrowserTab) -> List<Text> { tab.texts(css(".ladder b")) }

pub fn due(tab: BrowserTab, kind: Kind, band: Band) -> Text {
  tab.texts(css(".ladder.{kind.name} b"))[Int(band)]
}

// The labels of the guess and the fault that are marked on the scale.
pub fn markers(tab: BrowserTab) -> List<Text> { tab.texts(css(".marker")) }

// The lift in the label of the fault that's been revealed.
pub fn revealed_lift(tab: BrowserTab) -> Text {
  tab.texts(css(".truth"))[0].cut_text(", ").1 else panic("the fault has no lift")
}

// The cells of a summary's table of strengths.
pub fn shifts(tab: BrowserTab) -> List<Text> { tab.texts(css(".shifts tbody tr > *")) }

// A band's cells in the table on My chart.
pub fn chart_row(tab: BrowserTab, band: Band) -> List<Text> {
  tab.texts(css("tbody tr:nth-child({Int(band) + 1}) > *"))
}

// Visits My chart for a band's figure for peaks, and its hits, and goes back to Train.
pub fn charted(tab: BrowserTab, band: Band) -> List<Text> {
  tab.click("My chart")
  cells = chart_row(tab, band)
  tab.click("Train")
  [cells[1], cells[3]]
}

// Visits My chart for the download, and goes back to Train.
pub fn downloaded(tab: BrowserTab) -> Text {
  for control in ["My chart", "Download answers", "Train"] { tab.click(control) }
  tab.downloads().last()?.text() else panic("nothing was downloaded")
}

// The heights of the analyzer's colored bars over its healthy ones, from pitch -48 up.
fn drawn_lifts(tab: BrowserTab) -> List<F64> {
  List.filled_by(97, i => {
    bar = ".bar:nth-child({i + 10})"
    percent(tab, "{bar} .faulty", "height") - percent(tab, "{bar} .healthy", "height")
  })
}

// The pitch that's drawn with the most color, if any is.
pub fn drawn_fault(tab: BrowserTab) -> Int? {
  lifts = drawn_lifts(tab)
  most = try lifts.max()
  if most == 0.0 { none } else { (try lifts.find(most)) - 48 }
}

// Reads a percentage from an element's style.
pub fn percent(tab: BrowserTab, selector: Str, property: Str) -> F64 {
  style = tab.attribute(css(selector), "style") else panic("it has no style")
  rest = style.cut_text("{property}:").1 else panic("its style lacks that property")
  rest.cut('%').0.trim().to_float() else panic("that isn't a percentage")
}
