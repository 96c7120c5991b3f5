// A take is never lost unless the player was asked or told.
import test_tabs { css, wait }
import ./helpers {
  NoSpeakers, lengths_listed, open_on_phone, open_studio, record_keys, recorder_says, saved_file,
  sound_shown, takes_listed,
}
import ./speakers { Speakers }

with test_tabs, Speakers = NoSpeakers {}

// L begins no take. A frame follows each key, so test/keep_a_take.mjs has the moments before one.
test "whenever the page is left, the browser asks just if a take has begun and isn't stored" {
  set_time_limit(5m)
  keys = each("rl", "rs", "rsr")
  hidden_for = each(0s, if keys == "rs" { 62s } else { 3s })
  is_disk_full = keys != "rl" and each(false, true)
  tab = open_on_phone(width: 320)
  tab.set_storage_full(is_disk_full)
  for key in keys.chars { tab.press("{key}") }

  tab.hide()
  wait(hidden_for)
  tab.reload()
  tab.show()

  has_begun = keys != "rl"
  is_stored = has_begun and (keys == "rsr" or hidden_for > 60s) and not is_disk_full
  expect takes_listed(tab) == (if is_stored { ["Take 1"] } else { [] })
  expect tab.browser_messages() == (if has_begun and not is_stored { ["Leave site?"] } else { [] })
}

test "a take that closes in a hidden tab is kept, and nothing asks as the tab is closed" {
  set_time_limit(3m)
  tab = open_studio(frames_a_second: 2)
  tab.click("Record")
  wait(1s)
  tab.press("4")
  wait(2s)
  tab.hide()
  wait(70s)
  tab.visit("/")
  expect tab.browser_messages() == []
  tab.show()
  expect takes_listed(tab) == ["Take 1"] and lengths_listed(tab) == ["23.2 s"]
}

test "a reload asks first in a take, but not at Ready or once the take's length shows" {
  tab = open_studio(frames_a_second: 2)
  tab.click("Record")
  wait(1s)
  tab.reload()
  record_keys(tab, ["2"])
  expect lengths_listed(tab) == ["10.9 s"]
  tab.reload()
  expect tab.browser_messages() == [] and takes_listed(tab) == ["Take 1"]
  tab.click("Record")
  wait(1s)
  tab.press("2")
  wait(3s)
  tab.reload()
  expect tab.browser_messages() == ["Leave site?"]
}

test "two tabs that record at once both keep their takes" {
  tabs = [open_studio(frames_a_second: 2), open_studio(frames_a_second: 2)]
  for key in ["r", "s", "r"] {
    for tab in tabs { tab.press(key) }

    wait(1s)
  }

  for tab in tabs { expect takes_listed(tab).size == 2 }
}

test "a take that can't be stored is reported, and can be played and saved until a reload" {
  set_time_limit(3m)
  tab = open_on_phone()
  warning = css(".recorder [role=alert]")
  record_keys(tab, ["s"])
  expect tab.count(warning) == 0
  tab.set_storage_full(true)
  record_keys(tab, ["s"])
  expect tab.has_text(warning, "couldn’t store") and lengths_listed(tab)[1] == "7.3 s"
  tab.click("Play Take 2")
  wait(1500ms)
  expect recorder_says(tab) == "Playing Take 2" and sound_shown(tab) == "Ringing"
  expect saved_file(tab, "Take 2").name == "steel-sheet-take-2.wav"
  tab.reload()
  expect takes_listed(tab) == ["Take 1"]
}

test "a take that couldn't be stored isn't forgotten when a later one can be" {
  tab = open_on_phone()
  tab.set_storage_full(true)
  record_keys(tab, ["s"])
  tab.set_storage_full(false)
  record_keys(tab, ["s"])
  expect tab.count(css(".recorder [role=alert]")) == 0
  tab.reload()
  expect takes_listed(tab) == ["Take 1", "Take 2"]
}
