import test_tabs { BrowserTab, TestColor, css, role, wait }
import ./helpers { NoSpeakers, click_at, color_at, open_smooth_studio, open_studio, sound_shown }

with test_tabs, Speakers = NoSpeakers {}

test "the first screen shows the drum's red paint and its cream band, with nothing round it" {
  tab = open_studio()
  paint = color_at(tab, 540.0, 170.0)
  band = color_at(tab, 240.0, 320.0)
  expect paint.a == 255 and paint.r > 2 * paint.b
  expect band.a == 255 and band.g > 150
  expect color_at(tab, 20.0, 20.0).a == 0
  expect sound_shown(tab) == "Silent"
}

fn row_of_colors(tab: BrowserTab) -> List<TestColor> {
  List.filled_by(6, i => color_at(tab, 340.0 + 15.0 * F64(i), 190.0))
}

test "a tap ripples the picture, which is as it was once the sheet is silent" {
  tab = open_studio(frames_a_second: 3)
  at_rest = row_of_colors(tab)
  click_at(tab, 400.0, 200.0)
  wait(1s)
  expect sound_shown(tab) == "Ringing" and row_of_colors(tab) != at_rest
  wait(10s)
  expect sound_shown(tab) == "Silent" and row_of_colors(tab) == at_rest
}

test "a tap bends the reflections around it" {
  tab = open_smooth_studio(frames_a_second: 30)
  before = row_of_colors(tab)
  click_at(tab, 400.0, 200.0)
  wait(150ms)
  after = row_of_colors(tab)
  expect List.filled_by(6, i => (after[i].g - before[i].g).abs()).any(change => change > 40)
}

test "a click beside the sheet doesn't ring it" {
  tab = open_studio()
  click_at(tab, 500.0, 40.0)
  wait(500ms)
  expect sound_shown(tab) == "Silent"
}

test "a browser with no sound is told so, once it's tried" {
  tab = open_studio()
  expect tab.count(role(:alert)) == 0
  click_at(tab, 400.0, 200.0)
  expect tab.has_text(role(:alert), "can’t make the sound")
}

test "the page fits a phone, where the sheet is drawn afresh at the new size" {
  tab = open_studio()
  tab.resize(360, 740, pixel_ratio: 2.0)
  wait(300ms)
  expect not tab.overflows_horizontally(css("html"))
  expect tab.attribute(css(".stage canvas"), "width") == "720"
  expect color_at(tab, 500.0, 330.0).a == 255
}

test "nothing that a person clicks or presses breaks the page" {
  set_time_limit(3m)
  open_studio(frames_a_second: 2).run_random_steps(40)
}
