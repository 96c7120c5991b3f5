import test_tabs { BrowserTab, css, role, wait }
import ./helpers {
  NoSpeakers, click_at, cues_playing, open_smooth_studio, open_studio, sound_shown,
}
import ./picture/outline { still_outline }
import ./speakers { Speakers }
import ./steel/hands { Pose }

with test_tabs, Speakers = NoSpeakers {}

test "the keys strike with whichever tool is held, and a held key strikes only once" {
  tab = open_smooth_studio(frames_a_second: 4)
  tab.press("s")
  wait(500ms)
  expect sound_shown(tab) == "Ringing" and tab.count(css(".dent")) == 0
  tab.press("h")
  tab.key_down("q")
  tab.key_repeat("q")
  tab.key_up("q")
  wait(500ms)
  expect tab.name_of(css(".dent")) == "Dent 1, in, depth 1 of 3, 0 pops"
}

// The aim starts in the middle, and each step is a twentieth of the sheet.
fn aim_by(tab: BrowserTab, rightward: Int, downward: Int) {
  for _ in 0..rightward.abs() {
    tab.press(if rightward > 0 { "shift+right" } else { "shift+left" })
  }

  for _ in 0..downward.abs() {
    tab.press(if downward > 0 { "shift+down" } else { "shift+up" })
  }
}

test "the keys can hammer one of the old dents deeper" {
  tab = open_studio(frames_a_second: 2)
  tab.press("h")
  aim_by(tab, -7, 7)
  tab.press("x")
  wait(1s)
  expect tab.name_of(css(".dent:nth-child(1)")) == "Dent 1, in, depth 2 of 3, 0 pops"
}

test "all over the sheet, the keys strike the same places as the mouse" {
  set_time_limit(3m)
  tab = open_smooth_studio(frames_a_second: 2)
  tab.press("h")
  var last = Spot { x: 500, y: 500 }
  for i in 0..8 {
    spot = Spot { x: [100, 350, 650, 900][i / 2], y: [100, 900, 700, 300][i % 4] }
    aim_by(tab, (spot.x - last.x) / 50, (spot.y - last.y) / 50)
    last = spot
    tab.press("x")
    point = still_outline(Pose {}).point_of(spot)
    click_at(tab, point.x, point.y)
    tab.press("escape")
    wait(1s)
    expect tab.name_of(css(".dent:last-child")) == "Dent {i + 1}, in, depth 2 of 3, 0 pops"
  }
}

test "the aim shows once it's moved, stops at the edges, and doesn't bend the sheet" {
  set_time_limit(3m)
  tab = open_studio(frames_a_second: 2)
  expect tab.count(css(".aim")) == 0
  for (steps, corner) in [(12, Spot { x: 1000, y: 0 }), (-22, Spot { x: 0, y: 1000 })] {
    aim_by(tab, steps, -steps)
    wait(1s)
    expect tab.attribute(css(".aim"), "transform")
      == still_outline(Pose {}).point_of(corner).translation()
  }

  tab.key_down("shift")
  tab.key_down("right")
  wait(1s)
  expect sound_shown(tab) == "Silent"
}

test "a number starts its cue, and Escape hushes it" {
  tab = open_studio(frames_a_second: 4)
  tab.press("2")
  wait(1s)
  expect cues_playing(tab) == ["Thunder"]
  tab.press("escape")
  wait(1500ms)
  expect sound_shown(tab) == "Silent"
}

test "drumming on the up and down arrows shakes it into a crash" {
  tab = open_smooth_studio()
  for key in ["up", "down", "up", "down", "up", "down"] {
    tab.key_down(key)
    wait(100ms)
    tab.key_up(key)
  }

  expect sound_shown(tab) == "Crash!"
}

test "the list of keys opens and closes, and nothing is struck through it" {
  tab = open_studio()
  tab.click("Play by keyboard")
  expect tab.has_text(role(:dialog), "Strike the middle")
  expect tab.has_text(role(:dialog), "Let it ring")
  tab.press("s")
  tab.press("escape")
  wait(300ms)
  expect tab.count(role(:dialog)) == 0 and sound_shown(tab) == "Silent"
}
