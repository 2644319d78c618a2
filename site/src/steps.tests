// What a listener does in a page test.
import json
import test_tabs { BrowserTab, open_tab }
import ./fake_speaker { heard_fault }
import ./fault { Fault, Kind }
import ./pitch { Band }
import ./profile { Profile }

// The tab hears of this as it would of another tab's write.
pub fn store_profile(tab: BrowserTab, profile: Profile) {
  tab.store(:local, "profile", json.encode(profile))
}

pub fn open_with(profile: Profile) -> BrowserTab {
  tab = open_tab("/")
  store_profile(tab, profile)
  tab
}

// Plays B, and returns its fault.
pub fn listen(tab: BrowserTab) -> Fault {
  tab.click("B: Faulty")
  heard_fault() else panic("B has no fault")
}

pub fn point(tab: BrowserTab, at: Int) {
  tab.press_in("Frequency", "home")
  for _ in 0..(at + 48) / 12 { tab.press("pageup") }
  for _ in 0..(at + 48) % 12 { tab.press("right") }
}

// Each new choice deals another round.
pub fn deal_again(tab: BrowserTab) {
  for choice in ["500–8k", "All bands"] { tab.click(choice) }
}

// Drops rounds until one is of this kind, and in this band.
pub fn deal_until(tab: BrowserTab, kind: Kind, band: Band) {
  tab.click("{kind.label}s")
  while not band.covers(listen(tab).pitch) { deal_again(tab) }
}

// Listens, answers this many semitones too high, and stays on the result. An error of none is
// "I can't hear it". Returns the round's fault.
pub fn play_round(tab: BrowserTab, error: Int?) -> ignorable Fault {
  hidden = listen(tab)
  if error is some(semitones) { point(tab, hidden.pitch + semitones) }
  tab.click(if error is none { "I can’t hear it" } else { "Lock in" })
  hidden
}

// Leaves any result that's showing, and plays a round of this kind and band.
pub fn play_round_in(tab: BrowserTab, kind: Kind, band: Band, error: Int?) {
  if tab.is_visible("Next round") { tab.click("Next round") }
  deal_until(tab, kind, band)
  play_round(tab, error)
}

// Gives up on this many rounds, and goes on from each.
pub fn miss_rounds(tab: BrowserTab, rounds: Int) {
  for _ in 0..rounds {
    play_round(tab, none)
    go_on(tab)
  }
}

// Goes on to the next round, by way of the summary if this was a session's twentieth.
pub fn go_on(tab: BrowserTab) {
  if not tab.is_visible("Round 20 of 20") { return tab.click("Next round") }
  tab.click("See summary")
  tab.click("Back to training")
}

// This stays on My chart.
pub fn confirm_start_over(tab: BrowserTab) {
  for control in ["My chart", "Start over", "Erase"] { tab.click(control) }
}
