import test_tabs { css, open_tab }
import ./ears { FakeSpeaker, heard_fault, playing }

with test_tabs, Speaker = FakeSpeaker {}

test "the page is silent until it's asked, and only B has the fault" {
  tab = open_tab("/")
  expect playing() is none and tab.is_disabled("Stop")
  tab.click("A: Healthy")
  expect playing() is not none and heard_fault() is none
  tab.click("B: Faulty")
  expect heard_fault()?.strength == 14
  expect tab.attribute("B: Faulty", "aria-pressed") == "true"
  expect tab.attribute("A: Healthy", "aria-pressed") == "false"
  tab.click("Stop")
  expect playing() is none
}

test "the volume is heard at once, and is remembered" {
  tab = open_tab("/")
  tab.click("A: Healthy")
  expect playing()?.volume == -6
  tab.type("Volume", "-21")
  expect playing()?.volume == -21
  tab.reload()
  expect playing() is none and tab.value("Volume") == "-21"
}

test "the keys move along the scale, and stop at its ends" {
  tab = open_tab("/")
  expect tab.attribute("Frequency", "aria-valuetext") == "Not chosen"
  for (key, expected) in [
    ("right", "1.06 kHz"), ("pageup", "2.12 kHz"), ("left", "2.00 kHz"), ("end", "16.0 kHz"),
    ("right", "16.0 kHz"), ("home", "63 Hz"),
  ] {
    tab.press_in("Frequency", key)
    expect tab.texts(css(".marker")) == [expected]
  }
}

test "the marker follows a drag, even past the edge, and stays where it's let go" {
  tab = open_tab("/")
  width = tab.bounding_box("Frequency").width
  tab.point_at("Frequency", 0.74 * width, 50.0)
  expect tab.count(css(".marker")) == 0
  tab.pointer_down()
  expect tab.texts(css(".marker")) == ["4.00 kHz"]
  tab.point_at("Frequency", -10.0, 50.0)
  expect tab.texts(css(".marker")) == ["63 Hz"]
  tab.point_at("Frequency", 0.26 * width, 50.0)
  tab.pointer_up()
  tab.point_at("Frequency", 0.5 * width, 50.0)
  expect tab.texts(css(".marker")) == ["250 Hz"]
}
