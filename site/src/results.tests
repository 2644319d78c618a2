import json
import test_tabs { BrowserTab, css, open_tab }
import ./ears { FakeSpeaker, answer_off_by, listen, playing }
import ./fault { Kind }
import ./pitch { Band }
import ./profile { Profile }
import ./speaker { Speaker }
import ./track { Answer }

with test_tabs, Speaker = FakeSpeaker {}

// Each error is in semitones from the band's center, or is none for a fault that wasn't heard.
fn practice(edit profile: Profile, kind: Kind, band: Band, errors: [Int?]) {
  for error in errors {
    strength = profile.track(kind, band).strength
    guess = error.map(it => pitch.nearest(band.center + it))
    profile.record(kind, band, Answer { truth: band.center, strength, guess })
  }
}

// This has 19 answers, and each kind of point on the chart.
fn open_chart() -> BrowserTab {
  var profile = Profile()
  practice(edit profile, :peak, :hz500, [1, 2, 3, 12, 0])
  practice(edit profile, :peak, :hz1000, [2, 2, 1, 6, 3, -11, 4, 13, -1])
  practice(edit profile, :peak, :hz4000, [2])
  practice(edit profile, :whine, :hz125, [none, none, 25, none])
  tab = open_tab("/")
  tab.store(:local, "profile", json.encode(profile))
  tab.click("My chart")
  tab
}

fn place(tab: BrowserTab, selector: Str, names: [Str]) -> List<Text> {
  names.map(name => tab.attribute(css(selector), name) else panic("there's no such attribute"))
}

test "an empty chart leads to training, and the first hit is drawn" {
  tab = open_tab("/")
  tab.click("My chart")
  expect tab.count(css(".point")) == 0
  tab.click("Start training")
  _ = answer_off_by(tab, 0)
  tab.click("My chart")
  expect tab.count(css(".point")) == 1
  expect tab.has_text(css("hgroup"), "You named 1 of 1 fault.")
}

test "leaving a round stops its sound, and coming back finds the same one" {
  tab = open_tab("/")
  hidden = listen(tab)
  tab.click("My chart")
  expect playing() is none
  tab.click("Train")
  expect playing() is none and listen(tab) == hidden
}

test "each point is drawn at its band and its lift, and only neighbors are joined" {
  tab = open_chart()
  expect tab.has_text(css("hgroup"), "You named 11 of 19 faults.")

  // 4 dB is ln(4 / 0.5) / ln(15 / 0.5) of the way down, and 500 Hz is the third band of seven.
  expect place(tab, ".peak .point:nth-of-type(1)", ["x", "y"]) == ["35.7%", "61.1%"]
  expect place(tab, ".peak .point:has(.solid)", ["x", "y"]) == ["50%", "68%"]
  expect place(tab, ".peak .point:has(path)", ["x", "y"]) == ["78.6%", "93.4%"]
  expect place(tab, ".whine .point", ["x", "y"]) == ["7.1%", "100%"]
  expect place(tab, ".link", ["x1", "y1", "x2", "y2"]) == ["35.7%", "61.1%", "50%", "68%"]
  expect place(tab, ".tall .y:nth-of-type(4)", ["y"]) == ["61.1%"]
  expect tab.texts(css(".tall .y")) == ["0.5 dB", "1 dB", "2 dB", "4 dB", "8 dB", "15 dB"]
}
