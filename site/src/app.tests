import test_tabs { open_tab }
import ./ears { FakeSpeaker, heard_fault, playing }

with test_tabs, Speaker = FakeSpeaker {}

test "the page is silent until it's asked, and only B has the fault" {
  tab = open_tab("/")
  expect playing() is none and tab.is_disabled("Stop")
  tab.click("A: Healthy")
  expect playing() is not none and heard_fault() is none
  tab.click("B: Faulty")
  expect heard_fault()?.strength == 14
  expect tab.attribute("B: Faulty", "aria-pressed") == "true"
  expect tab.attribute("A: Healthy", "aria-pressed") == "false"
  tab.click("Stop")
  expect playing() is none
}

test "the volume is heard at once, and is remembered" {
  tab = open_tab("/")
  tab.click("A: Healthy")
  expect playing()?.volume == -6
  tab.type("Volume", "-21")
  expect playing()?.volume == -21
  tab.reload()
  expect playing() is none and tab.value("Volume") == "-21"
}
