// The scale under a finger, on a phone whose screen ends above "Lock in".
import math { tau }
import random
import test_tabs { BrowserTab, css, open_blank_tab, wait }
import ./fake_speaker { FakeSpeaker, heard_fault, playing }
import ./pitch
import ./readings { markers }
import ./speaker { Speaker }
import ./steps { deal_until, listen }
import ./trace

with test_tabs, Speaker = FakeSpeaker {}

fn open_phone() -> BrowserTab {
  tab = open_blank_tab()
  tab.add_touch_screen()
  tab.resize(390, 664)
  tab.visit("/")
  tab
}

// How many pixels across the scale a pitch is.
fn across(tab: BrowserTab, at: Int) -> F64 {
  F64(at + 50) / 100.0 * tab.bounding_box("Frequency").width
}

fn tap_at(tab: BrowserTab, at: Int) {
  tab.finger_down("Frequency", across(tab, at), 100.0)
  tab.finger_up()
}

// Swipes up from 5.66 kHz, and drifts `slant` pixels to the right.
fn swipe_up(tab: BrowserTab, slant: F64 = 0.0, rest: Duration = 0s) {
  tab.scroll_by("Frequency", 0.0, -1000.0)
  (x, top) = (across(tab, 30), tab.bounding_box("Frequency").y)
  tab.finger_down("Frequency", x, 150.0)
  wait(rest)
  tab.finger_move("Frequency", x + slant, -10.0)
  tab.finger_up()
  expect tab.bounding_box("Frequency").y < top - 50.0
}

test "a swipe that scrolls to Lock in leaves the guess as it was" {
  set_time_limit(120s)
  tab = open_phone()
  deal_until(tab, :peak, :hz1000)
  hidden = listen(tab)
  tap_at(tab, hidden.pitch)
  (slant, rest) = each((0.0, 0s), (-40.0, 0s), (0.0, 500ms))
  swipe_up(tab, slant: slant, rest: rest)
  expect markers(tab) == [pitch.label(hidden.pitch)]
  tab.tap("Lock in")
  expect tab.has_text(css("h2"), "Got it.")
  expect tab.has_text(css(".prompt"), "from +12.0 dB to +8.0 dB.")
}

test "a swipe makes no guess, and a sideways drag does" {
  set_time_limit(120s)
  tab = open_phone()
  _ = listen(tab)
  swipe_up(tab)
  expect markers(tab).is_empty() and tab.is_disabled("Lock in")
  tab.finger_down("Frequency", across(tab, 30), 150.0)
  tab.finger_move("Frequency", across(tab, 12), 150.0)
  expect markers(tab) == ["2.00 kHz"]
  tab.finger_up()
  expect markers(tab) == ["2.00 kHz"] and tab.is_enabled("Lock in")
}

test "a finger that slides too little to drag points where it lifts" {
  set_time_limit(120s)
  tab = open_phone()
  _ = listen(tab)
  tap_at(tab, 0)
  tab.finger_down("Frequency", across(tab, 0), 100.0)
  tab.finger_move("Frequency", across(tab, 0) + 11.0, 100.0)
  expect markers(tab) == ["1.00 kHz"]
  tab.finger_up()
  expect markers(tab) == ["1.19 kHz"]
}

test "in Explore, a swipe neither moves the fault nor plays it, and a tap does both" {
  set_time_limit(120s)
  tab = open_phone()
  tab.tap("Explore")
  swipe_up(tab)
  expect markers(tab) == ["1.00 kHz"] and playing() is none
  tap_at(tab, 24)
  expect markers(tab) == ["4.00 kHz"] and heard_fault()?.pitch == 24
}

test "a swipe with two fingers makes no guess" {
  set_time_limit(120s)
  tab = open_phone()
  for finger in 1..=2 {
    tab.finger_down("Frequency", 100.0 * F64(finger), 150.0, finger: finger)
  }

  for finger in 1..=2 {
    tab.finger_move("Frequency", 100.0 * F64(finger), 50.0, finger: finger)
  }

  for finger in 1..=2 { tab.finger_up(finger: finger) }
  expect markers(tab).is_empty()
}

// The browser is the judge of what scrolls. A finger lands anywhere, may rest and roll a little,
// and then lifts or sets off in any direction.
test "no touch that scrolls the page points, and a tap or a sideways drag points where it ends" {
  set_time_limit(120s)
  tab = open_phone()
  is_exploring = each(false, true)
  tab.tap(if is_exploring { "Explore" } else { "B: Faulty" })
  var rng = random.new(7), scrolls = 0, drags = 0, taps = 0
  for serial in 0..24 {
    if is_exploring and playing() is not none { tab.press("s") }

    // This leaves room to scroll either way.
    tab.scroll_by("Frequency", 0.0, tab.bounding_box("Frequency").y - 330.0)
    (scale, marked, sound) = (tab.bounding_box("Frequency"), markers(tab), playing())
    var x = 110.0 + F64(rng.below(140)), y = 60.0 + F64(rng.below(30))
    tab.finger_down("Frequency", x, y)
    if rng.chance(0.3) { wait(500ms) }
    (angle, length) =
      (tau * (F64(serial) + rng.float()) / 20.0, if serial < 20 { 70.0 } else { 0.0 })
    for (direction, distance) in [(tau * rng.float(), F64(rng.below(13))), (angle, length)] {
      x = (x + distance * direction.cos()).round()
      y = (y + distance * direction.sin()).round()
      tab.finger_move("Frequency", x, y)
    }

    tab.finger_up()
    if tab.bounding_box("Frequency").y != scale.y {
      expect markers(tab) == marked and playing() == sound
      scrolls += 1
    } else if length == 0.0 or angle.cos().abs() > 0.9 {
      expect markers(tab) == [pitch.label(trace.pitch_under(x, scale.width))]
      if length == 0.0 { taps += 1 } else { drags += 1 }
    }
  }

  expect scrolls >= 4 and drags >= 4 and taps >= 4
}
