// What a page test reads back from a tab.
import test_tabs { BrowserTab, css }

// The heights of the analyzer's colored bars over its healthy ones, from pitch -48 up.
fn drawn_lifts(tab: BrowserTab) -> List<F64> {
  List.filled_by(97, i => {
    bar = ".bar:nth-child({i + 10})"
    percent(tab, "{bar} .faulty", "height") - percent(tab, "{bar} .healthy", "height")
  })
}

// The pitch that's drawn with the most color, if any is.
pub fn drawn_fault(tab: BrowserTab) -> Int? {
  lifts = drawn_lifts(tab)
  most = try lifts.max()
  if most == 0.0 { none } else { (try lifts.find(most)) - 48 }
}

// Reads a percentage from an element's style.
pub fn percent(tab: BrowserTab, selector: Str, property: Str) -> F64 {
  style = tab.attribute(css(selector), "style") else panic("it has no style")
  rest = style.cut_text("{property}:").1 else panic("its style lacks that property")
  rest.cut('%').0.trim().to_float() else panic("that isn't a percentage")
}
