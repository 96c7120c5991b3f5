import test_tabs { BrowserTab, css, wait }
import ./helpers { NoSpeakers, open_smooth_studio }
import ./speakers { Speakers }

with test_tabs, Speakers = NoSpeakers {}

// The newest ink, at this fraction of the way down.
fn ink_at(tab: BrowserTab, depth: F64) -> Int {
  box = tab.bounding_box(css(".score canvas"))
  tab.color_at(css(".score canvas"), box.width - 2.0, depth * box.height).a
}

// 523 Hz is 4.93 of the score's 8.84 octaves down, and 4000 Hz is 2.
test "a bend is written at the whoop's pitch, and only a crash reaches the top" {
  tab = open_smooth_studio(frames_a_second: 5)
  expect tab.is_visible("The sheet’s tones are written here as you play.")
  tab.type("Hold a bend", "100")
  wait(800ms)
  expect not tab.is_visible("The sheet’s tones are written here as you play.")
  expect ink_at(tab, 4.93 / 8.84) > 150 and ink_at(tab, 2.0 / 8.84) == 0
  tab.click("Thunder")
  wait(1s)
  expect ink_at(tab, 2.0 / 8.84) > 150
}
