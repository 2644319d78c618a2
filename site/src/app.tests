import json
import test_tabs { css, open_tab }
import ./ears {
  FakeSpeaker, answer_off_by, drawn_fault, heard_fault, listen, percent, playing, point,
}
import ./fault { Fault }
import ./feedback
import ./pitch
import ./profile { Profile }

with test_tabs, Speaker = FakeSpeaker {}

test "the page is silent until it's asked, and only B has the fault" {
  tab = open_tab("/")
  expect playing() is none and tab.is_disabled("Stop")
  tab.click("A: Healthy")
  expect playing() is not none and heard_fault() is none
  tab.click("B: Faulty")
  expect heard_fault()?.strength == 14
  expect tab.attribute("B: Faulty", "aria-pressed") == "true"
  expect tab.attribute("A: Healthy", "aria-pressed") == "false"
  tab.click("Stop")
  expect playing() is none
}

test "the volume is heard at once, and is remembered" {
  tab = open_tab("/")
  tab.click("A: Healthy")
  expect playing()?.volume == -6
  tab.type("Volume", "-21")
  expect playing()?.volume == -21
  tab.reload()
  expect playing() is none and tab.value("Volume") == "-21"
}

test "the keys move along the scale, and stop at its ends" {
  tab = open_tab("/")
  expect tab.attribute("Frequency", "aria-valuetext") == "Not chosen"
  for (key, expected) in [
    ("right", "1.06 kHz"), ("pageup", "2.12 kHz"), ("left", "2.00 kHz"), ("end", "16.0 kHz"),
    ("right", "16.0 kHz"), ("home", "63 Hz"),
  ] {
    tab.press_in("Frequency", key)
    expect tab.texts(css(".marker")) == [expected]
  }
}

test "each label on the scale is under its own frequency" {
  tab = open_tab("/")
  (number, label, at) = each((2, "125", -36), (5, "1k", 0), (8, "8k", 36))
  point(tab, at)
  tick = ".axis span:nth-child({number})"
  expect tab.texts(css(tick)) == [label]
  expect percent(tab, tick, "left") == percent(tab, ".guess", "left")
}

test "the marker follows a drag, even past the edge, and stays where it's let go" {
  tab = open_tab("/")
  width = tab.bounding_box("Frequency").width
  tab.point_at("Frequency", 0.74 * width, 50.0)
  expect tab.count(css(".marker")) == 0
  tab.pointer_down()
  expect tab.texts(css(".marker")) == ["4.00 kHz"]
  tab.point_at("Frequency", -10.0, 50.0)
  expect tab.texts(css(".marker")) == ["63 Hz"]
  tab.point_at("Frequency", 0.26 * width, 50.0)
  tab.pointer_up()
  tab.point_at("Frequency", 0.5 * width, 50.0)
  expect tab.texts(css(".marker")) == ["250 Hz"]
}

test "nothing can be answered until B has been heard" {
  tab = open_tab("/")
  tab.click("A: Healthy")
  point(tab, 0)
  tab.press("enter")
  expect tab.is_disabled("Lock in") and tab.is_disabled("I can’t hear it")
  expect tab.is_visible("Listen to B before you answer.")
  _ = listen(tab)
  expect not tab.is_disabled("Lock in") and not tab.is_disabled("I can’t hear it")
}

test "Enter does nothing until there's a guess" {
  tab = open_tab("/")
  _ = listen(tab)
  tab.press_in("Frequency", "enter")
  expect tab.is_disabled("Lock in") and tab.is_visible("Now point at the scale.")
}

test "the fault is hidden until the answer, and then is drawn where it was heard" {
  tab = open_tab("/")
  hidden = listen(tab)
  expect tab.texts(css(".prompt em")) == [hidden.kind.name]
  point(tab, hidden.pitch - 4)
  expect drawn_fault(tab) is none and tab.count(css(".truth")) == 0
  tab.press("enter")
  label = pitch.label(hidden.pitch)
  expect tab.texts(css("h2")) == ["Got it. It was at {label}."]
  expect tab.texts(css(".truth")) == ["{label}, +12.0 dB"]
  expect drawn_fault(tab) == hidden.pitch
  expect percent(tab, ".truth", "left") == F64(hidden.pitch + 50)
  expect percent(tab, ".guess", "left") == F64(hidden.pitch + 46)
  expect percent(tab, ".zone.hit", "left") == F64(hidden.pitch + 50)
  expect percent(tab, ".zone.hit", "width") == 9.0
  expect percent(tab, ".zone.hit + .zone", "left") == F64(hidden.pitch + 38)
  expect percent(tab, ".zone.mix-up + .zone", "left") == F64(hidden.pitch + 62)
  expect percent(tab, ".zone.mix-up + .zone", "width") == 5.0
  expect tab.is_visible(feedback.advice(hidden.kind, pitch.Band.of(hidden.pitch)))
  expect tab.has_text(css(".prompt"), "get fainter, from +12.0 dB to +8.0 dB.")
  expect tab.is_focused("Next round")
}

test "after a miss, the guess can be heard and exaggerated, but not moved" {
  tab = open_tab("/")
  hidden = answer_off_by(tab, 5)
  expect tab.has_text(css(".prompt"), "get stronger, from +12.0 dB to +15.0 dB.")
  tab.press_in("Frequency", "left")
  expect percent(tab, ".guess", "left") == F64(hidden.pitch + 55)
  tab.click("C: Your guess")
  expect heard_fault() == Fault { ..hidden, pitch: hidden.pitch + 5 }
  expect drawn_fault(tab) == hidden.pitch + 5
  tab.click("Make it obvious")
  expect heard_fault()?.strength == 15

  tab.click("Next round")
  expect playing() is not none and heard_fault() is none
  expect tab.count(css(".marker")) == 0 and tab.is_disabled("I can’t hear it")
  expect tab.is_focused("Frequency")
  _ = answer_off_by(tab, 0)
  expect not tab.is_checked("Make it obvious")
}

test "giving up drops the guess that was half made" {
  tab = open_tab("/")
  hidden = listen(tab)
  point(tab, hidden.pitch)
  tab.click("I can’t hear it")
  expect tab.has_text(css("h2"), "That one got away.")
  expect tab.count(css(".guess")) == 0 and not tab.is_visible("C: Your guess")
}

test "a double click on Lock in answers once, and doesn't skip the result" {
  tab = open_tab("/")
  point(tab, listen(tab).pitch)
  tab.double_click("Lock in")
  expect tab.has_text(css(".prompt"), "get fainter, from +12.0 dB to +8.0 dB.")
  expect tab.texts(css(".tested b")) == ["8.0"]
}

test "however many rounds are missed, only the wobble changes the level" {
  set_time_limit(120s)
  tab = open_tab("/")
  for _ in 0..40 {
    expect listen(tab).strength >= 14
    tab.click("I can’t hear it")
    tab.click("Next round")
  }

  scenes = Speaker.play.calls.filter_map(call => call.args.scene)
  expect scenes.all(it => it.volume == -6)
  expect Set.of(scenes.map(it => it.wobble)).size > 20
  expect scenes.any(it => it.fault?.strength == 15)
}

fn band_index(hidden: Fault) -> Int { (hidden.pitch + 42) / 12 }

test "an answer moves the band that was tested and no other, and that's remembered" {
  tab = open_tab("/")
  var expected: List<Text> = List.filled(14, "12.0")
  _ = listen(tab)
  expect tab.texts(css(".ladder b")) == expected and tab.count(css(".tested")) == 0

  // The wrong answer is in another band, which mustn't move either.
  (error, lift, length) = each((0, "8.0", 81.0), (-12, "15.0", 100.0))
  hidden = answer_off_by(tab, error)
  expected[2 * band_index(hidden) + Int(hidden.kind)] = lift
  expect tab.texts(css(".ladder b")) == expected
  expect tab.texts(css(".tested b")) == [lift] and percent(tab, ".tested i", "width") == length
  tab.reload()
  expect tab.texts(css(".ladder b")) == expected
}

test "each round has the chosen kind and range, at the strength that's shown for its band" {
  tab = open_tab("/")
  tab.click("Whines")
  tab.click("125–1k")
  expect tab.texts(css(".resting > span")) == ["2 kHz", "4 kHz", "8 kHz"]
  for _ in 0..12 {
    due = tab.texts(css(".ladder.whine b"))
    hidden = answer_off_by(tab, 0)
    expect hidden.kind == :whine and hidden.pitch < 6
    expect due[band_index(hidden)] == fault.lift_db(hidden.strength).to_fixed(1)
    tab.click("Next round")
  }

  expect tab.texts(css(".ladder.peak b")).all(lift => lift == "12.0")
}

test "a new choice replaces an open round, but leaves a result to be read" {
  tab = open_tab("/")
  point(tab, listen(tab).pitch)
  tab.click("500–8k")
  expect heard_fault() is none and tab.count(css(".marker")) == 0
  point(tab, listen(tab).pitch)
  tab.click("Peaks")
  expect heard_fault() is none and tab.count(css(".marker")) == 0
  expect answer_off_by(tab, 0).kind == :peak
  tab.click("Whines")
  expect tab.has_text(css("h2"), "Got it.")
}

test "two tabs that answer at the same time both count" {
  (first, second) = (open_tab("/"), open_tab("/"))
  point(first, listen(first).pitch)
  point(second, listen(second).pitch)
  first.click("Lock in")
  second.click("Lock in")
  kept = json.decode<Profile>(first.stored(:local, "profile") else "")
  expect kept.answers().count(answer => answer.is_hit()) == 2
  expect first.texts(css(".ladder b")) == second.texts(css(".ladder b"))
}

test "a round can be played by the keys alone" {
  tab = open_tab("/")
  tab.press("c")
  expect playing() is none
  tab.press("a")
  expect playing() is not none and heard_fault() is none
  tab.press("b")
  hidden = heard_fault() else panic("B has no fault")
  tab.press("pagedown")
  tab.press("enter")
  tab.press("c")
  expect heard_fault() == Fault { ..hidden, pitch: -12 }
  tab.press("s")
  expect playing() is none
  tab.press("enter")
  expect tab.has_text(css("h2"), "hiding in B") and playing() is none
  tab.click("My chart")
  tab.press("b")
  expect playing() is none
}

test "the help opens by its key, and closes" {
  tab = open_tab("/")
  tab.press("?")
  expect tab.is_visible("Play the faulty machine")
  tab.click("Close")
  expect not tab.is_visible("Play the faulty machine")
}

test "every screen fits a small phone" {
  tab = open_tab("/")
  tab.resize(340, 700)
  _ = answer_off_by(tab, 5)
  for screen in ["Train", "Explore", "My chart"] {
    tab.click(screen)
    expect not tab.overflows_horizontally(css("html"))
  }
}

test "a round that was waiting is played at the strength that another tab has reached" {
  tab = open_tab("/")
  tab.store(:local, "profile", json.encode(Profile()).replace(`"strength":14`, `"strength":3`))
  expect listen(tab).strength == 3

  // Once it's been heard, it stays as it was.
  tab.store(:local, "profile", json.encode(Profile()))
  tab.click("A: Healthy")
  expect listen(tab).strength == 3
}

test "saved data can't make the sound louder or the fault stronger" {
  tab = open_tab("/")
  expect tab.count(css(".alert")) == 0
  tab.store(:local, "settings", `{"volume":40}`)
  tab.store(:local, "profile", json.encode(Profile()).replace(`"strength":14`, `"strength":99`))
  tab.reload()
  expect tab.has_text(css(".alert"), "couldn’t be read")
  expect listen(tab).strength == 14 and playing()?.volume == -6
}

test "random use doesn't break the page" {
  set_time_limit(120s)
  open_tab("/").run_random_steps(150)
}
