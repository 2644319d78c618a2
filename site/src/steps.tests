// What a listener does in a page test.
import json
import test_tabs { BrowserTab, open_tab }
import ./fake_speaker { heard_fault }
import ./fault { Fault, Kind }
import ./pitch { Band }
import ./profile { Profile }

pub fn open_with(profile: Profile) -> BrowserTab {
  tab = open_tab("/")
  tab.store(:local, "profile", json.encode(profile))
  tab
}

// Plays B, and returns its fault.
pub fn listen(tab: BrowserTab) -> Fault {
  tab.click("B: Faulty")
  heard_fault() else panic("B has no fault")
}

pub fn point(tab: BrowserTab, at: Int) {
  tab.press_in("Frequency", "home")
  for _ in 0..(at + 48) / 12 { tab.press("pageup") }
  for _ in 0..(at + 48) % 12 { tab.press("right") }
}

// Listens, and answers this many semitones too high.
pub fn answer_off_by(tab: BrowserTab, error: Int) -> Fault {
  hidden = listen(tab)
  point(tab, hidden.pitch + error)
  tab.click("Lock in")
  hidden
}

// Drops rounds until one is of this kind, and in this band.
pub fn deal_until(tab: BrowserTab, kind: Kind, band: Band) {
  tab.click("{kind.label}s")
  while not band.covers(listen(tab).pitch) {
    tab.click("500–8k")
    tab.click("All bands")
  }
}

// Gives up on this many rounds, and goes on from each.
pub fn give_up(tab: BrowserTab, rounds: Int) {
  for _ in 0..rounds {
    _ = listen(tab)
    tab.click("I can’t hear it")
    go_on(tab)
  }
}

// Goes on to the next round, by way of the summary if this was a session's twentieth.
pub fn go_on(tab: BrowserTab) {
  if not tab.is_visible("Round 20 of 20") { return tab.click("Next round") }
  tab.click("See summary")
  tab.click("Back to training")
}
