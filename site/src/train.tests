import test_tabs { css, open_tab }
import ./fake_speaker { FakeSpeaker, heard_fault, playing }
import ./fault { Fault }
import ./readings { charted, drawn_fault, due, markers, percent }
import ./speaker { Speaker }
import ./steps { deal_again, go_on, listen, play_round, play_round_in, point }

with test_tabs, Speaker = FakeSpeaker {}

test "README.md's example runs as shown" {
  set_time_limit(120s)
  tab = open_tab("/")
  tab.click("Peaks")
  expect tab.texts(css("h2")) == ["There’s a peak hiding in B. Where is it?"]
  while listen(tab).pitch != 2 { deal_again(tab) }
  point(tab, 0)
  expect markers(tab) == ["1.00 kHz"]
  tab.click("Lock in")
  expect tab.texts(css(".prompt > *"))[..2] == [
    "Got it. It was at 1.12 kHz.",
    "You were 2 semitones low. Peaks in the 1 kHz band get fainter, from +12.0 dB to +8.0 dB.",
  ]
  expect ["C: Your guess", "Next round", "Take back"].all(it => tab.is_enabled(it))
}

test "nothing can be answered until B has been heard" {
  tab = open_tab("/")
  tab.click("A: Healthy")
  point(tab, 0)
  tab.press("enter")
  expect tab.is_disabled("Lock in") and tab.is_disabled("I can’t hear it")
  expect tab.is_visible("Listen to B before you answer.")
  _ = listen(tab)
  expect not tab.is_disabled("Lock in") and not tab.is_disabled("I can’t hear it")
}

test "a B that never sounded opens nothing" {
  tab = open_tab("/")
  Speaker.outcome.answer_next(:replaced)
  tab.click("B: Faulty")
  tab.click("A: Healthy")
  expect tab.is_visible("Listen to B before you answer.") and tab.is_disabled("I can’t hear it")
  _ = listen(tab)
  expect tab.is_enabled("I can’t hear it")
}

test "Enter does nothing until there's a guess" {
  tab = open_tab("/")
  _ = listen(tab)
  tab.press_in("Frequency", "enter")
  expect tab.is_disabled("Lock in") and tab.is_visible("Now point at the scale.")
}

test "the fault is hidden until the answer, and then is drawn where it was heard" {
  tab = open_tab("/")
  hidden = listen(tab)
  expect tab.texts(css(".prompt em")) == [hidden.kind.name]
  point(tab, hidden.pitch - 4)
  expect drawn_fault(tab) is none and tab.count(css(".truth")) == 0
  tab.press("enter")
  label = pitch.label(hidden.pitch)
  expect tab.texts(css("h2")) == ["Got it. It was at {label}."]
  expect tab.texts(css(".truth")) == ["{label}, +12.0 dB"]
  expect drawn_fault(tab) == hidden.pitch
  expect percent(tab, ".truth", "left") == F64(hidden.pitch + 50)
  expect percent(tab, ".guess", "left") == F64(hidden.pitch + 46)
  expect percent(tab, ".zone.hit", "left") == F64(hidden.pitch + 50)
  expect percent(tab, ".zone.hit", "width") == 9.0
  expect percent(tab, ".zone.hit + .zone", "left") == F64(hidden.pitch + 38)
  expect percent(tab, ".zone.mix-up + .zone", "left") == F64(hidden.pitch + 62)
  expect percent(tab, ".zone.mix-up + .zone", "width") == 5.0
  expect tab.is_visible(feedback.advice(hidden.kind, pitch.Band.of(hidden.pitch)))
  expect tab.has_text(css(".prompt"), "get fainter, from +12.0 dB to +8.0 dB.")
  expect tab.is_focused("Next round")
}

test "after a miss, the guess can be heard and exaggerated, but not moved" {
  tab = open_tab("/")
  hidden = play_round(tab, 5)
  expect tab.has_text(css(".prompt"), "get stronger, from +12.0 dB to +15.0 dB.")
  tab.press_in("Frequency", "left")
  expect percent(tab, ".guess", "left") == F64(hidden.pitch + 55)
  tab.click("C: Your guess")
  expect heard_fault() == Fault { ..hidden, pitch: hidden.pitch + 5 }
  expect drawn_fault(tab) == hidden.pitch + 5
  tab.click("Make it obvious")
  expect heard_fault()?.strength == 15

  tab.click("Next round")
  expect playing() is not none and heard_fault() is none
  expect tab.count(css(".marker")) == 0 and tab.is_disabled("I can’t hear it")
  expect tab.is_focused("Frequency")
  play_round(tab, 0)
  expect not tab.is_checked("Make it obvious")
}

test "Make it obvious changes the fault that's shown, and nothing that's saved" {
  tab = open_tab("/")
  play_round_in(tab, :peak, :hz1000, 0)
  label = pitch.label(listen(tab).pitch)
  tab.click("Make it obvious")
  expect tab.texts(css(".truth")) == ["{label}, +15.0 dB"] and due(tab, :peak, :hz1000) == "8.0"
  expect charted(tab, :hz1000) == ["12.0 dB so far", "1 of 1"]
  expect tab.texts(css(".truth")) == ["{label}, +15.0 dB"]
  tab.click("Take back")
  expect due(tab, :peak, :hz1000) == "12.0"
}

test "a fault that's as strong as they go can't be made obvious" {
  tab = open_tab("/")
  play_round_in(tab, :peak, :hz1000, none)
  expect tab.is_visible("Make it obvious")
  play_round_in(tab, :peak, :hz1000, none)
  words = "Peaks in the 1 kHz band stay at +15.0 dB, which is as strong as they go."
  expect tab.has_text(css(".prompt"), words) and not tab.is_visible("Make it obvious")
}

test "a round can be answered after Stop, and the next one begins in silence" {
  tab = open_tab("/")
  _ = listen(tab)
  tab.click("Stop")
  point(tab, 0)
  expect tab.is_enabled("Lock in")
  for control in ["Lock in", "Next round"] { tab.click(control) }
  expect playing() is none and tab.count(css(".switch[aria-pressed='false']")) == 2
}

test "giving up drops the guess that was half made" {
  tab = open_tab("/")
  hidden = listen(tab)
  point(tab, hidden.pitch)
  tab.click("I can’t hear it")
  expect tab.has_text(css("h2"), "That one got away.")
  expect tab.count(css(".guess")) == 0 and not tab.is_visible("C: Your guess")
}

test "a double click on Lock in answers once, and doesn't skip the result" {
  tab = open_tab("/")
  point(tab, listen(tab).pitch)
  tab.double_click("Lock in")
  expect tab.has_text(css(".prompt"), "get fainter, from +12.0 dB to +8.0 dB.")
  expect tab.texts(css(".tested b")) == ["8.0"]
}

test "however many rounds are missed, only the wobble changes the level" {
  set_time_limit(120s)
  tab = open_tab("/")
  for _ in 0..40 {
    expect play_round(tab, none).strength >= 14
    go_on(tab)
  }

  scenes = Speaker.play.calls.filter_map(call => call.args.scene)
  expect scenes.all(it => it.volume == -6)
  expect Set.of(scenes.map(it => it.wobble)).size > 20
  expect scenes.any(it => it.fault?.strength == 15)
}

test "until the answer, the screen's words are the same wherever the fault is" {
  set_time_limit(120s)
  tab = open_tab("/")
  tab.click("Whines")
  var screens = Map<Text, Text>(), bands = Set<pitch.Band>()
  for _ in 0..20 {
    deal_again(tab)
    bands.add(pitch.Band.of(listen(tab).pitch))
    point(tab, 0)
    program = playing()?.machine.label else panic("nothing is playing")
    expect screens.get_or_insert(program, tab.screen()) == tab.screen()
  }

  expect bands.size >= 5
}
