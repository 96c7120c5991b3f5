import browser
import test_tabs { BrowserTab, TestColor, TestFile, becomes_true, css, open_blank_tab, wait }
import ./speakers { Speakers }

// With no speakers the page passes the sheet's time by its own frames, which a test controls.
pub data NoSpeakers {}

pub NoSpeakers is Speakers {
  fn open(self) -> AudioContext? { none }
}

pub const stage = ".stage svg"

// Every frame is drawn in software, so there are few of them.
pub fn open_studio(frames_a_second: Int = 10) -> BrowserTab {
  tab = open_blank_tab()
  tab.set_frame_rate(frames_a_second)
  tab.visit("/")
  tab
}

// A small picture is quicker to draw, so this also suits a test that takes a long time.
pub fn open_on_phone(width: Int = 390) -> BrowserTab {
  tab = open_studio(frames_a_second: 2)
  tab.resize(width, 800)
  tab
}

// These take the stage's own coordinates, which are 1000 by 660.
pub fn click_at(tab: BrowserTab, x: F64, y: F64) {
  tab.point_at(css(stage), x, y)
  tab.pointer_down()
  tab.pointer_up()
}

pub fn color_at(tab: BrowserTab, x: F64, y: F64) -> TestColor {
  scale = tab.bounding_box(css(stage)).width / 1000.0
  tab.color_at(css(".stage canvas"), x * scale, y * scale)
}

pub fn sound_shown(tab: BrowserTab) -> Text { tab.texts(css(".sound")).join("") }

pub fn pitch_shown(tab: BrowserTab) -> Text { tab.texts(css(".pitch")).join("") }

pub fn ring_shown(tab: BrowserTab) -> Text { tab.texts(css(".rings [aria-pressed=true]")).join("") }

pub fn cues_playing(tab: BrowserTab) -> List<Text> { tab.texts(css(".cue[aria-pressed=true] b")) }

pub fn sides_shown(tab: BrowserTab) -> List<Text> { tab.texts(css(".dent b")) }

pub fn pops_shown(tab: BrowserTab) -> List<Text> { tab.texts(css(".dent small")) }

pub fn recorder_says(tab: BrowserTab) -> Text { tab.texts(css(".recorder b")).join("") }

pub fn takes_listed(tab: BrowserTab) -> List<Text> { tab.texts(css(".takes li b")) }

pub fn lengths_listed(tab: BrowserTab) -> List<Text> { tab.texts(css(".takes .number")) }

pub fn saved_file(tab: BrowserTab, name: Str) -> TestFile {
  earlier = tab.downloads().size
  tab.click("Save {name}")
  expect becomes_true(5s, () => tab.downloads().size > earlier)
  tab.downloads()[earlier]
}

// Presses Record, and then each key a second apart, and then Stop.
pub fn record_keys(tab: BrowserTab, keys: [Str]) {
  tab.click("Record")
  expect becomes_true(2s, () => recorder_says(tab) == "Ready")
  for i, key in keys {
    if i > 0 { wait(1s) }
    tab.press(key)
  }

  tab.click("Stop")
  wait(1s)
}

// The old dents would change its pitch, and pop as it bends.
pub fn open_smooth_studio(frames_a_second: Int = 10) -> BrowserTab {
  tab = open_studio(frames_a_second: frames_a_second)
  tab.click("Smooth them out")
  wait(1s)
  tab
}
