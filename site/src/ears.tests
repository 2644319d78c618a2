// A fake speaker, through which a page test hears what a listener would, and some steps that use
// it.
import json
import test_tabs { BrowserTab, css, open_tab }
import ./fault { Fault, Kind }
import ./pitch { Band }
import ./profile { Profile }
import ./scene { Scene }
import ./speaker { Speaker }
import ./track { Answer }

pub data FakeSpeaker {}

pub FakeSpeaker is Speaker {
  fn play(self, _scene: Scene?) {}

  fn outcome(self) -> Speaker.outcome { :sounded }
}

pub fn playing() -> Scene? { (try Speaker.play.calls.last()).args.scene }

pub fn heard_fault() -> Fault? { (try playing()).fault }

// Plays B, and returns its fault.
pub fn listen(tab: BrowserTab) -> Fault {
  tab.click("B: Faulty")
  heard_fault() else panic("B has no fault")
}

pub fn point(tab: BrowserTab, at: Int) {
  tab.press_in("Frequency", "home")
  for _ in 0..(at + 48) / 12 { tab.press("pageup") }
  for _ in 0..(at + 48) % 12 { tab.press("right") }
}

// Listens, and answers this many semitones too high.
pub fn answer_off_by(tab: BrowserTab, error: Int) -> Fault {
  hidden = listen(tab)
  point(tab, hidden.pitch + error)
  tab.click("Lock in")
  hidden
}

// Drops rounds until one is of this kind, and in this band.
pub fn deal_until(tab: BrowserTab, kind: Kind, band: Band) {
  tab.click("{kind.label}s")
  while not band.covers(listen(tab).pitch) {
    tab.click("500–8k")
    tab.click("All bands")
  }
}

// Gives up on this many rounds, and goes on from each.
pub fn give_up(tab: BrowserTab, rounds: Int) {
  for _ in 0..rounds {
    _ = listen(tab)
    tab.click("I can’t hear it")
    go_on(tab)
  }
}

// Goes on to the next round, by way of the summary if this was a session's twentieth.
pub fn go_on(tab: BrowserTab) {
  if not tab.is_visible("Round 20 of 20") { return tab.click("Next round") }
  tab.click("See summary")
  tab.click("Back to training")
}

// Each error is in semitones from the band's center, or is none for a fault that wasn't heard.
pub fn practice(edit profile: Profile, kind: Kind, band: Band, errors: [Int?]) {
  for error in errors {
    strength = profile.track(kind, band).strength
    guess = error.map(it => pitch.nearest(band.center + it))
    profile.record(kind, band, Answer { truth: band.center, strength, guess }, Clock.now())
  }
}

// Twenty errors, with three octave mix-ups, three faults unheard, and a habit of guessing high.
pub const mixed_errors: List<Int?> = [
  2, 2, 12, 2, 2, 12, 2, 2, -12, 2, 2, none, 2, 2, none, 2, 2, none, 2, 2,
]

pub fn open_with(profile: Profile) -> BrowserTab {
  tab = open_tab("/")
  tab.store(:local, "profile", json.encode(profile))
  tab
}

// The heights of the analyzer's colored bars over its healthy ones, from pitch -48 up.
fn drawn_lifts(tab: BrowserTab) -> List<F64> {
  List.filled_by(97, i => {
    bar = ".bar:nth-child({i + 10})"
    percent(tab, "{bar} .faulty", "height") - percent(tab, "{bar} .healthy", "height")
  })
}

// The pitch that's drawn with the most color, if any is.
pub fn drawn_fault(tab: BrowserTab) -> Int? {
  lifts = drawn_lifts(tab)
  most = try lifts.max()
  if most == 0.0 { none } else { (try lifts.find(most)) - 48 }
}

// Reads a percentage from an element's style.
pub fn percent(tab: BrowserTab, selector: Str, property: Str) -> F64 {
  style = tab.attribute(css(selector), "style") else panic("it has no style")
  rest = style.cut_text("{property}:").1 else panic("its style lacks that property")
  rest.cut('%').0.trim().to_float() else panic("that isn't a percentage")
}
