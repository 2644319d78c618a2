import test_tabs { css, open_tab }
import ./fake_speaker { FakeSpeaker, heard_fault, playing }
import ./readings { drawn_fault, markers }
import ./speaker { Speaker }
import ./steps { listen, point }

with test_tabs, Speaker = FakeSpeaker {}

test "what's chosen is played, drawn and named, and nothing is saved" {
  tab = open_tab("/")
  tab.click("Explore")
  expect playing() is none
  tab.click("Whine")
  tab.click("Draining")
  tab.type("Strength", "10")
  tab.type("Volume", "-17")
  tab.press_in("Frequency", "pageup")
  expect heard_fault() == Fault { kind: :whine, pitch: 12, strength: 10 }
  expect playing()?.volume == -17
  expect playing()?.machine == :draining and drawn_fault(tab) == 12
  expect tab.texts(css("h2")) == ["This is a whine at 2.00 kHz."]
  expect tab.texts(css("output")) == ["+5.0 dB"]
  expect tab.has_text(css(".prompt"), "the motor’s slots or a gear")

  tab.click("A: Healthy")
  expect heard_fault() is none and drawn_fault(tab) is none
  tab.click("Train")
  expect playing() is none and tab.stored(:local, "profile") is none
}

test "Train and Explore each keep their place, and a reload puts Explore's fault back" {
  tab = open_tab("/")
  _ = listen(tab)
  point(tab, 2)
  for control in ["Explore", "Whine"] { tab.click(control) }
  for _ in 0..2 { tab.press_in("Frequency", "pageup") }
  tab.click("Train")
  expect markers(tab) == ["1.12 kHz"] and tab.is_enabled("Lock in")
  tab.click("Explore")
  expect tab.texts(css("h2")) == ["This is a whine at 4.00 kHz."]
  tab.reload()
  tab.click("Explore")
  expect tab.texts(css("h2")) == ["This is a peak at 1.00 kHz."]
  expect tab.texts(css("output")) == ["+12.0 dB"]
}

test "the fault stops at the ends of the bands" {
  tab = open_tab("/")
  tab.click("Explore")
  (key, expected) = each(("home", -42), ("end", 41))
  tab.press_in("Frequency", key)
  expect heard_fault()?.pitch == expected
}
