// These tests have speakers, but a page test's audio thread never asks for samples. So any time
// that passes for the sheet here was passed by the page's frames. test/hear_it.mjs has the rest.
import test_tabs { css, role, wait }
import ./helpers { click_at, open_studio, pops_shown, sound_shown }

with test_tabs

test "while the sound is running, the page's frames pass none of the sheet's time" {
  tab = open_studio(frames_a_second: 2)
  click_at(tab, 400.0, 200.0)
  wait(1s)
  expect sound_shown(tab) == "Ringing" and tab.count(role(:alert)) == 0
  wait(12s)
  expect sound_shown(tab) == "Ringing"
}

test "a touch reaches the audio thread once, however many frames go by" {
  tab = open_studio(frames_a_second: 4)
  tab.click(css(".dent:nth-child(2)"))
  wait(2s)
  expect pops_shown(tab) == ["0 pops", "1 pop", "0 pops"]
}
