import test_tabs { css, open_tab, wait }
import ./fake_speaker { FakeSpeaker }
import ./readings { ended_sizes, kept }
import ./speaker { Speaker }
import ./steps { confirm_start_over, listen, miss_rounds, play_round }

with test_tabs, Speaker = FakeSpeaker {}

test "a session carries on through a reload, a new choice and other screens, in every tab" {
  first = open_tab("/")
  expect first.is_visible("Round 1 of 20")
  miss_rounds(first, 7)
  _ = listen(first)
  first.reload()
  for control in ["Whines", "Explore", "B: Faulty", "Train"] { first.click(control) }
  expect first.is_visible("Round 8 of 20") and ended_sizes(first).is_empty()

  second = open_tab("/")
  play_round(second, 0)
  expect second.is_visible("Round 8 of 20")
  second.click("Next round")
  expect first.is_visible("Round 9 of 20") and second.is_visible("Round 9 of 20")
}

test "a round that's dropped after B has been heard is no miss, and counts in no session" {
  tab = open_tab("/")
  miss_rounds(tab, 1)
  before = kept(tab)
  _ = listen(tab)
  if each(true, false) { tab.reload() } else { tab.click(each("Whines", "500–8k")) }
  expect kept(tab) == before and tab.is_visible("Round 2 of 20")
}

test "of two tabs that both answer round 20, one ends the session and the other begins the next" {
  (first, second) = (open_tab("/"), open_tab("/"))
  miss_rounds(first, 19)
  for tab in [first, second] { _ = listen(tab) }
  for tab in [first, second] { tab.click("I can’t hear it") }
  expect first.is_visible("Round 20 of 20") and second.is_visible("Round 1 of 20")
  expect ended_sizes(first) == [20] and kept(first).sessions.open?.entries.size == 1
}

test "an hour with no answer ends the session once, and leaves each tab's round as it was" {
  (waiting, answered) = (open_tab("/"), open_tab("/"))
  miss_rounds(waiting, 1)
  wait(30m)
  play_round(answered, 0)
  wait(59m)
  hidden = listen(waiting)
  expect waiting.is_visible("Round 3 of 20")
  wait(61s)
  expect waiting.is_visible("Round 1 of 20") and answered.is_visible("Round 1 of 20")
  expect ended_sizes(waiting) == [2]
  expect listen(waiting) == hidden and answered.has_text(css("h2"), "Got it.")
}

test "a session that ran out with the page closed is saved as ended when it opens" {
  tab = open_tab("/")
  miss_rounds(tab, 2)
  tab.close()
  wait(2h)
  later = open_tab("/")
  expect later.is_visible("Round 1 of 20") and ended_sizes(later) == [2]
}

test "an answer that can't be saved is lost to the chart and to its session alike" {
  tab = open_tab("/")
  miss_rounds(tab, 2)
  tab.set_storage_full(true)
  miss_rounds(tab, 1)
  expect tab.is_visible("Round 4 of 20")
  tab.reload()
  expect tab.is_visible("Round 3 of 20") and kept(tab).answers().size == 2
}

test "Start over leaves the settings" {
  tab = open_tab("/")
  choices = ["Whines", "500–8k"]
  for choice in choices { tab.click(choice) }
  tab.type("Volume", "-20")
  play_round(tab, 0)
  confirm_start_over(tab)
  tab.click("Train")
  for _ in 0..2 {
    expect choices.all(it => tab.attribute(it, "aria-pressed") == "true")
    expect tab.value("Volume") == "-20"
    tab.reload()
  }
}

test "Start over leaves the set-aside copy of an unreadable profile" {
  tab = open_tab("/")
  tab.store(:local, "profile", "torn")
  miss_rounds(tab, 1)
  confirm_start_over(tab)
  expect kept(tab) == Profile() and tab.stored(:local, "profile.unread") == "torn"
  expect tab.stored_keys(:local) == ["profile", "profile.unread"]
}
