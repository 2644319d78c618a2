import test_tabs { css, open_tab }
import ./fake_speaker { FakeSpeaker }
import ./readings { markers, percent }
import ./speaker { Speaker }
import ./steps { listen, point }

with test_tabs, Speaker = FakeSpeaker {}

test "the keys move along the scale, and stop at its ends" {
  tab = open_tab("/")
  expect tab.attribute("Frequency", "aria-valuetext") == "Not chosen"
  for (key, expected) in [
    ("right", "1.06 kHz"), ("pageup", "2.12 kHz"), ("left", "2.00 kHz"), ("end", "16.0 kHz"),
    ("right", "16.0 kHz"), ("home", "63 Hz"),
  ] {
    tab.press_in("Frequency", key)
    expect markers(tab) == [expected]
  }
}

test "each label on the scale is under its own frequency" {
  tab = open_tab("/")
  (number, label, at) = each((2, "125", -36), (5, "1k", 0), (8, "8k", 36))
  point(tab, at)
  tick = ".axis span:nth-child({number})"
  expect tab.texts(css(tick)) == [label]
  expect percent(tab, tick, "left") == percent(tab, ".guess", "left")
}

test "the marker follows a drag, even past the edge, and stays where it's let go" {
  tab = open_tab("/")
  width = tab.bounding_box("Frequency").width
  tab.point_at("Frequency", 0.74 * width, 50.0)
  expect tab.count(css(".marker")) == 0
  tab.pointer_down()
  expect markers(tab) == ["4.00 kHz"]
  tab.point_at("Frequency", -10.0, 50.0)
  expect markers(tab) == ["63 Hz"]
  tab.point_at("Frequency", 0.26 * width, 50.0)
  tab.pointer_up()
  tab.point_at("Frequency", 0.5 * width, 50.0)
  expect markers(tab) == ["250 Hz"]
}

test "the right mouse button makes no guess" {
  tab = open_tab("/")
  _ = listen(tab)
  tab.right_click("Frequency")
  expect markers(tab).is_empty()
  tab.click("Frequency")
  expect markers(tab).size == 1
}
