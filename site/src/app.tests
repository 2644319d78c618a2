import json
import random
import test_tabs { BrowserTab, css, open_tab, wait }
import ./fake_speaker { FakeSpeaker, heard_fault, playing }
import ./fault { Fault }
import ./profile { Profile }
import ./steps { listen, play_round }

with test_tabs, Speaker = FakeSpeaker {}

test "the page is silent until it's asked, and only B has the fault" {
  tab = open_tab("/")
  expect playing() is none and tab.is_disabled("Stop")
  tab.click("A: Healthy")
  expect playing() is not none and heard_fault() is none
  tab.click("B: Faulty")
  expect heard_fault()?.strength == 14
  expect tab.attribute("B: Faulty", "aria-pressed") == "true"
  expect tab.attribute("A: Healthy", "aria-pressed") == "false"
  tab.click("Stop")
  expect playing() is none
}

test "the volume is heard at once, and is remembered" {
  tab = open_tab("/")
  tab.click("A: Healthy")
  expect playing()?.volume == -6
  tab.type("Volume", "-21")
  expect playing()?.volume == -21
  tab.reload()
  expect playing() is none and tab.value("Volume") == "-21"
}

test "a round can be played by the keys alone" {
  tab = open_tab("/")
  tab.press("c")
  expect playing() is none
  tab.press("a")
  expect playing() is not none and heard_fault() is none
  tab.press("b")
  hidden = heard_fault() else panic("B has no fault")
  tab.press("pagedown")
  tab.press("enter")
  tab.press("c")
  expect heard_fault() == Fault { ..hidden, pitch: -12 }
  tab.press("s")
  expect playing() is none
  tab.press("enter")
  expect tab.has_text(css("h2"), "hiding in B") and playing() is none
  tab.click("My chart")
  tab.press("b")
  expect playing() is none
}

test "the help opens by its key, and closes" {
  tab = open_tab("/")
  tab.press("?")
  expect tab.is_visible("Play the faulty machine")
  tab.click("Close")
  expect not tab.is_visible("Play the faulty machine")
}

test "Enter or Space closes the help, and gives the focus back to its button" {
  set_time_limit(120s)
  tab = open_tab("/")
  tab.resize(360, 740)
  tab.press_in("How it works", "enter")
  expect is_in_view(tab, css("dialog h2"))
  tab.press(each("enter", "space"))
  wait(1s)
  expect not tab.is_visible("Play the faulty machine") and tab.is_focused("How it works")
}

// Whether this lies wholly inside the open dialog's frame, and so hasn't been scrolled out of it.
fn is_in_view(tab: BrowserTab, target: Str) -> Bool {
  (part, frame) = (tab.bounding_box(target), tab.bounding_box(css("dialog[open]")))
  0.0 <= frame.y <= part.y and part.y + part.height <= frame.y + frame.height
}

test "the help opens at its title, even after it's been read to its end" {
  set_time_limit(120s)
  tab = open_tab("/")
  (width, height) = each((360, 740), (390, 844), (1280, 720))
  tab.resize(width, height)
  for is_by_key in [false, true, false] {
    if is_by_key { tab.press("?") } else { tab.click("How it works") }
    wait(1s)
    expect is_in_view(tab, css("dialog h2", text: "How it works"))
    tab.scroll_by(css("dialog[open]"), 0.0, 5000.0)
    expect is_in_view(tab, "Close")
    if is_by_key { tab.press("escape") } else { tab.click("Close") }
    wait(1s)
    expect not tab.is_visible("Play the faulty machine")
  }
}

test "every dialog opens with its title and the focus in view, at any size" {
  set_time_limit(120s)
  tab = open_tab("/")
  play_round(tab, 0)
  tab.click("My chart")
  opener = each("How it works", "Start over")
  var rng = random.new(3)
  for _ in 0..12 {
    tab.resize(320 + rng.below(1100), 280 + rng.below(900))
    tab.click(opener)
    wait(1s)
    expect is_in_view(tab, css("dialog[open] h2")) and is_in_view(tab, css("dialog :focus"))
    tab.press("escape")
    wait(1s)
  }
}

test "every screen fits a small phone" {
  tab = open_tab("/")
  tab.resize(340, 700)
  play_round(tab, 5)
  for screen in [
    "Train", "Explore", "My chart", "Progress", "Train", "End session", "All sessions",
  ] {
    tab.click(screen)
    expect not tab.overflows_horizontally(css("html"))
  }
}

test "on a phone, the help button is beside the volume" {
  tab = open_tab("/")
  width = each(320, 360, 390)
  tab.resize(width, 700)
  (slider, button) = (tab.bounding_box("Volume"), tab.bounding_box("How it works"))
  expect button.y < slider.y + slider.height / 2.0 < button.y + button.height
  expect slider.x + slider.width <= button.x and button.x + button.width <= F64(width)
  expect slider.width >= 32.0 and not slider.overlaps(tab.bounding_box(css("h1")))
}

test "saved data can't make the sound louder or the fault stronger" {
  tab = open_tab("/")
  expect tab.count(css(".alert")) == 0
  tab.store(:local, "settings", `{"volume":40}`)
  tab.store(:local, "profile", json.encode(Profile()).replace(`"strength":14`, `"strength":99`))
  tab.reload()
  expect tab.has_text(css(".alert"), "couldn’t be read")
  expect listen(tab).strength == 14 and playing()?.volume == -6
}

test "a saved 10.1 kHz answer in the 125 Hz band is reported, and set aside" {
  misfiled = json.encode(Profile()).cut_text(`"answers":[]`)
  text = misfiled.0 + `"answers":[{"truth":40,"strength":14,"guess":40}]` + (misfiled.1 else "")
  tab = open_tab("/")
  tab.store(:local, "profile", text)
  tab.reload()
  expect tab.has_text(css(".alert"), "couldn’t be read")
  tab.click("My chart")
  expect tab.count(css(".point")) == 0
  tab.click("Start training")
  play_round(tab, 0)
  expect tab.stored(:local, "profile.unread") == text and tab.count(css(".alert")) == 0
}

test "random use doesn't break the page" {
  set_time_limit(120s)
  open_tab("/").run_random_steps(150)
}
