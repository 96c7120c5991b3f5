import test_tabs { BrowserTab, becomes_true, css, role, wait }
import ./helpers {
  NoSpeakers, click_at, cues_playing, lengths_listed, open_on_phone, open_studio, record_keys,
  recorder_says, sound_shown, stage, takes_listed,
}
import ./speakers { Speakers }

with test_tabs, Speakers = NoSpeakers {}

test "a take begins at the first tap, runs on to silence, and is still listed after a reload" {
  tab = open_studio(frames_a_second: 2)
  expect takes_listed(tab) == [] and tab.is_disabled("Stop")
  tab.click("Record")
  wait(3s)
  expect recorder_says(tab) == "Ready" and tab.count(role(:timer)) == 0
  tab.press("s")
  wait(2s)
  expect recorder_says(tab) == "Recording" and tab.texts(role(:timer)) == ["2.0 s"]
  tab.click("Stop")
  wait(1s)
  expect recorder_says(tab) == "" and sound_shown(tab) == "Fading"
  expect takes_listed(tab) == ["Take 1"] and lengths_listed(tab) == ["7.3 s"]
  tab.reload()
  expect takes_listed(tab) == ["Take 1"] and lengths_listed(tab) == ["7.3 s"]
}

test "R at the height of the thunder stops it, takes no blow until it's ready, and R makes no take" {
  tab = open_studio(frames_a_second: 5)
  tab.click("Smooth them out")
  tab.click("The hammer")
  tab.click("Thunder")
  wait(600ms)
  tab.press("r")
  wait(200ms)
  expect recorder_says(tab) == "Quiet, please" and cues_playing(tab) == []
  click_at(tab, 500.0, 330.0)
  wait(1800ms)
  expect recorder_says(tab) == "Ready" and sound_shown(tab) == "Silent"
  expect tab.count(css(".dent")) == 0 and tab.count(css(".hammer")) == 0
  tab.press("r")
  wait(1s)
  expect recorder_says(tab) == "" and takes_listed(tab) == []
}

test "recording stops by itself after 60 seconds, and later taps are heard but aren't in it" {
  set_time_limit(5m)
  tab = open_on_phone(width: 320)
  tab.click("Record")
  wait(1s)
  for second in 1..=70 {
    tab.press("s")
    wait(1s)
    if second != 60 { expect (recorder_says(tab) == "Recording") == (second < 60) }
  }

  expect sound_shown(tab) == "Ringing" and takes_listed(tab) == ["Take 1"]
  expect 60.0 < (lengths_listed(tab)[0].cut(' ').0.to_float() else 0.0) < 70.0
}

test "Record and Stop are in view with the whole sheet" {
  (width, height) = each((1280, 800), (390, 800))
  tab = open_studio(frames_a_second: 2)
  tab.resize(width, height)
  record_keys(tab, ["s"])
  sheet = tab.bounding_box(css(stage))
  for box in [sheet, tab.bounding_box("Record"), tab.bounding_box("Stop")] {
    expect box.y >= 0.0 and box.y + box.height <= F64(height)
    expect box == sheet or not box.overlaps(sheet)
  }

  expect not tab.overflows_horizontally(css("html"))
}

test "on a phone that's turned sideways, there's room for the whole sheet and Stop" {
  tab = open_studio(frames_a_second: 2)
  tab.resize(667, 375)
  stop = tab.bounding_box("Stop")
  expect stop.y + stop.height - tab.bounding_box(css(stage)).y <= 375.0
}

test "in a take, an arrow that's held as the tab is hidden is let go when it's shown again" {
  tab = open_studio(frames_a_second: 2)
  tab.click("Record")
  wait(1s)
  tab.key_down("right")
  tab.hide()
  wait(15s)
  tab.show()
  wait(1s)
  tab.click("Stop")
  wait(1s)
  expect 20.0 < (lengths_listed(tab)[0].cut(' ').0.to_float() else 0.0) < 24.0
}
