import test_tabs { BrowserTab, css, open_tab }
import ./fake_speaker { FakeSpeaker, playing }
import ./fixtures { practice }
import ./profile { Profile }
import ./readings { chart_row, downloaded, ladders }
import ./speaker { Speaker }
import ./steps { listen, open_with, play_round, store_profile }

with test_tabs, Speaker = FakeSpeaker {}

// This has 19 answers, and each kind of point on the chart.
fn open_chart() -> BrowserTab {
  var profile = Profile()
  practice(edit profile, :peak, :hz500, [1, 2, 3, 12, 0])
  practice(edit profile, :peak, :hz1000, [2, 2, 1, 6, 3, -11, 4, 13, -1])
  practice(edit profile, :peak, :hz4000, [2])
  practice(edit profile, :whine, :hz125, [none, none, 25, none])
  tab = open_with(profile)
  tab.click("My chart")
  tab
}

fn place(tab: BrowserTab, selector: Str, names: [Str]) -> List<Text> {
  names.map(name => tab.attribute(css(selector), name) else panic("there's no such attribute"))
}

test "an empty chart leads to training, and the first hit is drawn" {
  tab = open_tab("/")
  tab.click("My chart")
  expect tab.count(css(".point")) == 0
  expect tab.is_visible("It’s too soon to tell. That takes 10 more guesses.")
  tab.click("Start training")
  play_round(tab, 0)
  tab.click("My chart")
  expect tab.count(css(".point")) == 1
  expect tab.has_text(css("hgroup"), "You named 1 of 1 fault.")
  expect tab.is_visible("None in 1 guess.")
  expect tab.is_visible("It’s too soon to tell. That takes 9 more guesses.")
}

test "leaving a round stops its sound, and coming back finds the same one" {
  tab = open_tab("/")
  hidden = listen(tab)
  tab.click("My chart")
  expect playing() is none
  tab.click("Train")
  expect playing() is none and listen(tab) == hidden
}

test "each point is drawn at its band and its lift, and only neighbors are joined" {
  tab = open_chart()
  expect tab.has_text(css("hgroup"), "You named 11 of 19 faults.")

  // 4 dB is ln(4 / 0.5) / ln(15 / 0.5) of the way down, and 500 Hz is the third band of seven.
  expect place(tab, ".peak .point:nth-of-type(1)", ["x", "y"]) == ["35.7%", "61.1%"]
  expect place(tab, ".peak .point:has(.solid)", ["x", "y"]) == ["50%", "68%"]
  expect place(tab, ".peak .point:has(path)", ["x", "y"]) == ["78.6%", "93.4%"]
  expect place(tab, ".whine .point", ["x", "y"]) == ["7.1%", "100%"]
  expect place(tab, ".link", ["x1", "y1", "x2", "y2"]) == ["35.7%", "61.1%", "50%", "68%"]
  expect place(tab, ".tall .y:nth-of-type(4)", ["y"]) == ["61.1%"]
  expect tab.texts(css(".tall .y")) == ["0.5 dB", "1 dB", "2 dB", "4 dB", "8 dB", "15 dB"]
}

test "a band that's slipping loses its point, until it has a hit again" {
  var profile = Profile()
  practice(edit profile, :peak, :hz125, [0, 0, 0, 0, none, none, none, none, none])
  tab = open_with(profile)
  tab.click("My chart")
  expect tab.count(css(".point")) == 0 and chart_row(tab, :hz125)[1] == "no recent hits"
  practice(edit profile, :peak, :hz125, [0])
  store_profile(tab, profile)
  expect tab.count(css(".point")) == 1 and chart_row(tab, :hz125)[1] == "15.0 dB so far"
}

test "octave mix-ups are counted, and are drawn by the dashed lines" {
  tab = open_chart()
  expect tab.is_visible("3 in 16 guesses: 2 an octave too high, and 1 an octave too low.")
  expect tab.count(css(".dot")) == 16 and tab.count(css(".dot.octave_high")) == 2
  expect place(tab, ".dot.octave_low", ["cx", "cy"]) == ["50%", "61%"]
  expect place(tab, ".dot.too_high[cx='14%']", ["cy"]) == ["61%"]
  expect place(tab, ".diagonal[x1='14%']", ["y1", "x2", "y2"]) == ["98%", "98%", "14%"]
}

test "the octave plot has a key to its three colors" {
  tab = open_chart()
  expect ["hit", "mix-up", "miss"].flat_map(tint => tab.texts(css(".octaves .key .{tint}")))
    == ["hit", "octave mix-up", "other miss"]
}

test "a habit of guessing high is reported, without the mix-ups" {
  tab = open_chart()

  // The errors that count are -1, 0, 1, 1, 2, 2, 2, 2, 3, 3, 4, 6 and 25.
  expect tab.is_visible(
    "You tend to guess high, with 11 high, 1 low and 1 spot on. Your median error is +2.0 semitones."
  )
  expect tab.count(css(".column.hit")) == 6 and tab.count(css(".column.miss")) == 2
  expect place(tab, ".column[x='54%']", ["y", "height"]) == ["0%", "100%"]
  expect place(tab, ".column[x='46.5%']", ["y", "height"]) == ["75%", "25%"]
  expect place(tab, ".column[x='94%']", ["height"]) == ["25%"]
}

test "the table has each band's figures" {
  tab = open_chart()
  expect chart_row(tab, :hz125)
    == ["125 Hz", "not tried", "over 15 dB", "0 of 4", "0", "0", "+25.0 st"]
  expect chart_row(tab, :hz250) == ["250 Hz", "not tried", "not tried", "0 of 0", "0", "0", "–"]
  expect chart_row(tab, :hz500)
    == ["500 Hz", "about 4.0 dB", "not tried", "4 of 5", "1", "0", "+1.5 st"]
  expect chart_row(tab, :hz1000) == ["1 kHz", "5.1 dB", "not tried", "6 of 9", "1", "1", "+2.0 st"]
  expect chart_row(tab, :hz4000)
    == ["4 kHz", "12.0 dB so far", "not tried", "1 of 1", "0", "0", "+2.0 st"]
}

test "the download has a line for each answer" {
  tab = open_chart()
  lines = downloaded(tab).lines()
  expect lines.size == 20
  expect lines[0] == "kind,fault_hz,lift_db,guess_hz,verdict"
  expect lines[4] == "peak,500,3.2,1000,octave_high"
  expect lines[16] == "whine,125,12.0,,not_heard"
}

test "starting over asks first, and then clears the chart and the round" {
  tab = open_chart()
  tab.click("Start over")
  tab.click("Cancel")
  expect tab.count(css(".point")) == 4

  tab.click("Train")
  play_round(tab, 0)
  tab.click("My chart")
  tab.click("Start over")
  tab.click("Erase")
  expect tab.count(css(".point")) == 0 and tab.count(css(".dot")) == 0
  tab.click("Start training")
  expect tab.is_disabled("Lock in")
  expect ladders(tab).all(lift => lift == "12.0")
}

test "each chart's labels are where its data is drawn" {
  tab = open_chart()
  expect tab.texts(css(".tall .x[x='35.7%']")) == ["500"]
  expect tab.texts(css(".octaves .x[x='14%']")) == ["125"]
  expect tab.texts(css(".octaves .y[y='62%']")) == ["500"]
  expect tab.texts(css(".lean .x[x='65%']")) == ["+6"]
  expect tab.texts(css(".lean .y[y='0%']")) == ["4"]
}
