import json
import test_tabs { BrowserTab, css, open_tab }
import ./fake_speaker { FakeSpeaker }
import ./profile { Profile }
import ./sensitivity { Sensitivity }
import ./speaker { Speaker }

with test_tabs, Speaker = FakeSpeaker {}

// A saved session that tested peaks in the three lowest bands, and left them at these figures.
fn saved_session(number: Int, peaks: List<Sensitivity>) -> Text {
  entries = [-36, -24, -12].map(
    truth => json.fill(
      `{"kind":"peak","answer":{"truth":?,"strength":9},"shift":{"from":9,"to":11}}`,
      truth,
    )
  )
  untested = List.filled(7, Sensitivity.untested)
  figures = session.Figures { peaks: peaks + untested[3..], whines: untested }
  id = session.SessionId { number, began: Moment.epoch() }
  "\{\"id\":{json.encode(id)},\"latest\":{json.encode(id.began)},\"figures\":{json.encode(figures)},\"turns\":[{entries.join(",")}]}"
}

fn open_progress(newest: List<Sensitivity>) -> BrowserTab {
  first = saved_session(1, [:settled(8.0), :settled(4.0), :settled(5.0)])
  ended = "\"ended\":[{first},{saved_session(2, newest)}]"
  tab = open_tab("/")
  tab.store(:local, "profile", json.encode(Profile()).replace(`"ended":[]`, ended))
  tab.click("Progress")
  tab
}

test "Progress gives the verdict, and each qualifying band's two figures" {
  tab = open_progress([:settled(8.0), :settled(4.0), :out_of_reach])
  expect tab.is_visible("less keen") and tab.has_text(css(".improvement"), "3 of the 14")
  expect tab.has_text(css(".improvement"), "1.44 times")
  expect tab.count(css(".improvement tbody tr")) == 3
  expect tab.texts(css(".improvement tbody tr:nth-child(3) > *"))
    == ["Peaks at 500 Hz", "5.0 dB", "over 15 dB"]
}

test "a small gain is about the same, and a larger one is keener" {
  (lift, verdict, mean) = each((3.2, "keener", "0.74 times"), (4.0, "about the same", "0.79 times"))
  tab = open_progress([:settled(lift), :settled(4.0), :settled(5.0)])
  expect tab.is_visible(verdict) and tab.has_text(css(".improvement"), mean)
}

test "with two that qualify, Progress shows them and says what would help" {
  tab = open_progress([:settled(3.2), :settled(4.0), :rough(5.0)])
  expect tab.is_visible("too soon to tell") and tab.has_text(css(".improvement"), "2 of the 14")
  expect tab.has_text(css(".improvement"), "test it in a later session")
  expect tab.count(css(".improvement tbody tr")) == 2
}
