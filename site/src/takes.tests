import test_tabs { wait }
import ./helpers { NoSpeakers, open_studio, takes_listed }
import ./speakers { Speakers }

with test_tabs, Speakers = NoSpeakers {}

// L begins no take. A frame follows each key, so test/keep_a_take.mjs has the moments before one.
test "whenever the page is left, the browser asks just if a take has begun and isn't stored" {
  set_time_limit(5m)
  keys = each("rl", "rs", "rsr")
  hidden_for = each(0s, if keys == "rs" { 62s } else { 3s })
  is_disk_full = keys != "rl" and each(false, true)
  tab = open_studio(frames_a_second: 2)
  tab.resize(320, 800)
  tab.set_storage_full(is_disk_full)
  for key in keys.chars { tab.press("{key}") }

  tab.hide()
  wait(hidden_for)
  tab.reload()
  tab.show()

  has_begun = keys != "rl"
  is_stored = has_begun and (keys == "rsr" or hidden_for > 60s) and not is_disk_full
  expect takes_listed(tab) == (if is_stored { ["Take 1"] } else { [] })
  expect tab.browser_messages() == (if has_begun and not is_stored { ["Leave site?"] } else { [] })
}
