import test_tabs { BrowserTab, css, open_tab }
import ./fake_speaker { FakeSpeaker }
import ./fixtures { mixed_errors, practice }
import ./ladder { Answer }
import ./profile { Profile }
import ./readings { shifts }
import ./speaker { Speaker }
import ./steps { confirm_start_over, miss_rounds, open_with, play_round_in }

with test_tabs, Speaker = FakeSpeaker {}

fn column(tab: BrowserTab, position: Int) -> List<Text> {
  tab.texts(css(".sessions tbody tr > :nth-child({position}):not(:empty)"))
}

// The newest session's figures, other than "not tried".
fn tried(tab: BrowserTab) -> List<Text> {
  var found = List<Text>()
  for option in Band.all {
    tab.click(option.short_label)
    found.push("peaks {option.short_label}: {column(tab, 3)[0]}")
    found.push("whines {option.short_label}: {column(tab, 4)[0]}")
  }

  found.filter(it => not it.ends_with("not tried"))
}

test "a session keeps its figures and its summary after My chart has dropped its answers" {
  var profile = Profile()
  practice(edit profile, :peak, :hz1000, mixed_errors)
  first = open_with(profile)
  first.click("Progress")
  expect column(first, 2) == ["14 of 20"] and tried(first) == ["peaks 1k: 6.3 dB"]
  expect first.is_visible("too soon to tell")

  practice(edit profile, :peak, :hz1000, List.filled(60, some(0)))
  tab = open_with(profile)
  tab.click("My chart")
  expect tab.has_text(css("hgroup"), "50 of 50") and tab.has_text(css("tbody"), "0.5 dB")
  tab.click("Progress")
  expect column(tab, 3) == ["0.5 dB", "0.5 dB", "0.5 dB", "6.3 dB"]
  tab.click(css(".sessions tbody tr:nth-child(4) button"))
  expect tab.is_visible("14 hits of 20") and tab.has_text(css(".lean"), "tend to guess high")
  expect tab.is_visible("3 in 17 guesses: 2 an octave too high, and 1 an octave too low.")
  expect shifts(tab) == ["Peaks at 1 kHz", "12.0 dB", "5.0 dB"]
}

// mixed_errors at 1 kHz, as the page saved them before it had sessions.
fn saved_before_sessions() -> Text {
  strengths = [14, 12, 10, 12, 11, 10, 12, 11, 10, 12, 11, 10, 12, 11, 10, 12, 11, 10, 12, 11]
  answers = List.filled_by(20, i => {
    guess = mixed_errors[i].map(it => ",\"guess\":{it}") else ""
    "\{\"truth\":0,\"strength\":{strengths[i]}{guess}}"
  })

  var ladders: List<Text> = List.filled(14, `{"strength":14,"answers":[]}`)
  ladders[3] = "\{\"strength\":10,\"answers\":[{answers.join(",")}]}"
  "\{\"tracks\":[{ladders.join(",")}]}"
}

test "answers from before sessions belong to none, and count in each one's figures" {
  tab = open_tab("/")
  tab.store(:local, "profile", saved_before_sessions())
  tab.reload()
  expect tab.count(css(".alert")) == 0 and tab.is_visible("Round 1 of 20")
  tab.click("My chart")
  expect tab.has_text(css("hgroup"), "14 of 20") and tab.has_text(css("tbody"), "6.3 dB")
  tab.click("Progress")
  expect column(tab, 2).is_empty()
  tab.click("Start training")
  play_round_in(tab, :whine, :hz4000, 0)
  tab.click("End session")
  expect shifts(tab) == ["Whines at 4 kHz", "12.0 dB", "8.0 dB"]
  tab.click("All sessions")
  expect column(tab, 2) == ["1 of 1"]
  expect tried(tab) == ["peaks 1k: 6.3 dB", "whines 4k: 12.0 dB so far"]
}

test "the chart has My chart's marks for the chosen band, oldest first" {
  var profile = Profile()
  practice(edit profile, :peak, :hz500, [0])
  profile.end_session()
  practice(edit profile, :peak, :hz500, [0, 0, none, 0])
  profile.end_session()
  practice(edit profile, :peak, :hz500, [none, 0, none, 0])
  practice(edit profile, :whine, :hz500, [none, none, none, none])
  profile.end_session()
  tab = open_with(profile)
  tab.click("Progress")
  expect tab.count(css(".point")) == 0
  tab.click("500")
  expect column(tab, 3) == ["5.1 dB", "about 4.0 dB", "12.0 dB so far"]
  expect column(tab, 4) == ["over 15 dB", "not tried", "not tried"]
  expect tab.count(css(".point")) == 4 and tab.count(css(".strip")) == 0
  expect tab.count(css(".peak .point[x='16.7%'][y='93.4%'] path")) == 1
  expect tab.count(css(".peak .point[x='50%'][y='61.1%'] circle:not(.solid)")) == 1
  expect tab.count(css(".peak .point[x='83.3%'][y='68%'] .solid")) == 1
  expect tab.count(css(".whine .point[x='83.3%'][y='100%'] path")) == 1
}

// A session of one hit on each day from 1 January 2025, at noon.
fn daily(days: Int) -> Profile {
  var profile = Profile()
  for day in 0..days {
    answer = Answer { truth: 0, strength: profile.ladder(:peak, :hz1000).strength, guess: 0 }
    profile.record(:peak, :hz1000, answer, Moment.from_seconds(1_735_732_800) + 24h * day)
    profile.end_session()
  }

  profile
}

test "the chart follows the list's page, which outlasts a summary" {
  tab = open_with(daily(17))
  tab.click("Progress")
  expect column(tab, 1).size == 15 and tab.count(css(".point")) == 15
  expect tab.texts(css(".marks .date")) == ["Jan 3, 2025", "Jan 10, 2025", "Jan 17, 2025"]
  expect tab.count(css(".window[x='2'][width='15']")) == 1
  expect tab.count(css(".trend.peak[d^='M0 93.4h1V81.5h1']")) == 1
  tab.click(css(".sessions nav button", text: "2"))
  tab.click(css(".sessions tbody tr:nth-child(2) button"))
  expect tab.has_text(css("h2"), "Session 1: Jan 1, 2025")
  tab.click("All sessions")
  expect tab.texts(css(".marks .date")) == ["Jan 1, 2025", "Jan 2, 2025"]
  expect tab.count(css(".window[x='0'][width='2']")) == 1
}

test "500 sessions are kept, until Start over erases them and the open one" {
  set_time_limit(120s)
  tab = open_with(daily(500))
  miss_rounds(tab, 1)
  for control in ["End session", "Back to training"] { tab.click(control) }
  miss_rounds(tab, 5)
  for control in ["My chart", "Start over"] { tab.click(control) }
  expect tab.has_text(css("dialog"), "all your sessions, including an open one")
  for control in ["Cancel", "Train"] { tab.click(control) }
  expect tab.is_visible("Round 6 of 20")
  tab.click("Progress")
  expect tab.has_text(css("hgroup"), "500 sessions") and column(tab, 2)[0] == "0 of 1"
  expect tab.texts(css(".strip .date"))[0] == "Jan 2, 2025"

  confirm_start_over(tab)
  for _ in 0..2 {
    tab.click("Progress")
    expect column(tab, 2).is_empty()
    tab.click("Train")
    expect tab.is_visible("Round 1 of 20")
    tab.reload()
  }
}
