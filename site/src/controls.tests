import test_tabs { BrowserTab, css, wait }
import ./helpers {
  NoSpeakers, click_at, color_at, cues_playing, open_smooth_studio, open_studio, pitch_shown,
  pops_shown, ring_shown, sides_shown, sound_shown, stage,
}
import ./speakers { Speakers }

with test_tabs, Speakers = NoSpeakers {}

fn dents_shown(tab: BrowserTab) -> List<Text> {
  wait(600ms)
  List.filled_by(tab.count(css(".dent")), i => tab.name_of(css(".dent:nth-child({i + 1})")))
}

test "the old dents pop out as it arches and in as it flattens, once each way" {
  tab = open_studio(frames_a_second: 4)
  expect sides_shown(tab) == ["1 in", "2 in", "3 in"]
  tab.key_down("right")
  wait(1s)
  tab.key_up("right")
  wait(1s)
  expect sides_shown(tab) == ["1 out", "2 out", "3 out"]
  expect pops_shown(tab) == ["1 pop", "1 pop", "1 pop"]
  expect tab.count(css(".dent-mark.outward")) == 3
  tab.key_down("left")
  wait(1s)
  expect sides_shown(tab) == ["1 in", "2 in", "3 in"]
  expect pops_shown(tab) == ["2 pops", "2 pops", "2 pops"]
}

test "a dent's button pushes just that dent through, even when it's pressed twice in a frame" {
  tab = open_studio(frames_a_second: 4)
  tab.click(css(".dent:nth-child(2)"))
  tab.double_click(css(".dent:nth-child(3)"))
  expect dents_shown(tab) == [
    "Dent 1, in, depth 1 of 3, 0 pops",
    "Dent 2, out, depth 2 of 3, 1 pop",
    "Dent 3, in, depth 3 of 3, 2 pops",
  ]
  expect sound_shown(tab) == "Ringing"
}

test "a pop is marked on the dent that turned, and not on one that's just been made" {
  tab = open_studio(frames_a_second: 4)
  tab.click("The hammer")
  click_at(tab, 700.0, 480.0)
  expect dents_shown(tab).size == 4 and tab.count(css(".dent-mark .pop")) == 0
  tab.click(css(".dent:nth-child(2)"))
  wait(500ms)
  expect tab.count(css(".dent-mark .pop")) == 1 and tab.count(css(".dent-mark.outward .pop")) == 1
}

fn lightness_at(tab: BrowserTab, x: F64, y: F64) -> Int {
  color = color_at(tab, x, y)
  color.r + color.g + color.b
}

test "the hammer leaves a dent where it lands, which is lit as a hollow and then as a bulge" {
  tab = open_smooth_studio(frames_a_second: 3)
  click_at(tab, 700.0, 480.0)
  expect dents_shown(tab) == []
  tab.click("The hammer")
  click_at(tab, 700.0, 480.0)
  click_at(tab, 705.0, 485.0)
  expect dents_shown(tab) == ["Dent 1, in, depth 2 of 3, 0 pops"]

  // The lamp is above, so it lights the bottom of a hollow and the top of a bulge.
  wait(2s)
  expect lightness_at(tab, 700.0, 460.0) < lightness_at(tab, 700.0, 500.0)
  tab.click(css(".dent"))
  wait(2s)
  expect lightness_at(tab, 700.0, 460.0) > lightness_at(tab, 700.0, 500.0)
}

test "dents change the sheet's voice, and smoothing them out gives it back" {
  tab = open_studio(frames_a_second: 4)

  // The three old dents add 0.8 * (0.206 + 2 * 0.610 + 3 * 0.360) semitones to 178 Hz.
  expect pitch_shown(tab) == "Whoop at 200 Hz"
  tab.click("Smooth them out")
  expect dents_shown(tab) == [] and pitch_shown(tab) == "Whoop at 178 Hz"
  expect tab.is_disabled("Smooth them out")
}

test "the page says when there's no room for another dent" {
  tab = open_smooth_studio(frames_a_second: 4)
  tab.click("The hammer")
  for i in 0..10 {
    click_at(tab, 280.0 + 110.0 * F64(i % 5), 200.0 + 250.0 * F64(i / 5))
  }

  expect dents_shown(tab).size == 8
  expect tab.has_text(css(".advice"), "no room for another dent")
}

fn is_playing(tab: BrowserTab, cue: Str) -> Bool { tab.attribute(cue, "aria-pressed") == "true" }

test "a cue plays until it's over, and Hush silences what's left" {
  tab = open_studio(frames_a_second: 4)
  tab.click("Thunder")
  wait(1s)
  expect is_playing(tab, "Thunder") and sound_shown(tab) == "Crash!"
  wait(3500ms)
  expect not is_playing(tab, "Thunder") and sound_shown(tab) == "Ringing"
  tab.click("Hush")
  wait(1s)
  expect sound_shown(tab) == "Silent"
}

test "a cue stops for another, for a second press, and for the player's own bend" {
  tab = open_studio(frames_a_second: 4)
  for step in ["The whole storm", "Pop", "Pop", "Whoop"] {
    was_playing = is_playing(tab, step)
    tab.click(step)
    wait(500ms)
    expect is_playing(tab, step) != was_playing
    expect cues_playing(tab).size == (if was_playing { 0 } else { 1 })
  }

  tab.type("Hold a bend", "20")
  wait(500ms)
  expect not is_playing(tab, "Whoop")
}

test "L goes round from Normal, and leaves the silent sheet, its pitch and its dents alone" {
  tab = open_studio(frames_a_second: 4)
  expect tab.texts(css(".rings button")) == ["Short", "Normal", "Long"]
  expect ring_shown(tab) == "Normal"
  for ring in ["Long", "Short", "Normal"] {
    tab.press("l")
    wait(500ms)
    expect ring_shown(tab) == ring and sound_shown(tab) == "Silent"
    expect pitch_shown(tab) == "Whoop at 200 Hz"
  }

  expect sides_shown(tab) == ["1 in", "2 in", "3 in"]
  expect pops_shown(tab) == ["0 pops", "0 pops", "0 pops"]
}

test "the Pop cue plays to its end when Long is changed to Short" {
  tab = open_studio(frames_a_second: 2)
  tab.click("Long")
  tab.click("Pop")
  wait(2s)
  tab.click("Short")
  wait(2500ms)
  expect is_playing(tab, "Pop") and ring_shown(tab) == "Short"
  wait(1s)
  expect not is_playing(tab, "Pop") and sides_shown(tab) == ["1 in", "2 in", "3 in"]
  expect pops_shown(tab) == ["4 pops", "4 pops", "4 pops"]
}

test "Hush silences thunder at Long within a second, and Long stays chosen until a reload" {
  tab = open_studio(frames_a_second: 4)
  tab.click("Long")
  tab.click("Thunder")
  wait(750ms)
  expect sound_shown(tab) == "Crash!"
  tab.click("Hush")
  wait(1s)
  expect sound_shown(tab) == "Silent" and ring_shown(tab) == "Long"
  tab.reload()
  expect ring_shown(tab) == "Normal"
}

test "there's nothing to pop on a smooth sheet" { expect open_smooth_studio().is_disabled("Pop") }

test "a new dent's number is beside it, and its button shows it sagging and then bulging" {
  tab = open_studio(frames_a_second: 4)
  tab.click("The hammer")
  click_at(tab, 700.0, 480.0)
  wait(2s)
  room = tab.bounding_box(css(stage))
  tag = tab.bounding_box(css(".tag", text: "4"))
  expect ((tag.x - room.x) * 1000.0 / room.width).is_near(720.0, 5.0)
  expect ((tag.y - room.y) * 660.0 / room.height).is_near(500.0, 5.0)

  // In a drawing, y runs downward.
  profile = css(".dent:nth-child(4) path")
  expect (tab.attribute(profile, "d") else "").contains(" 22 4 ")
  tab.click(css(".dent:nth-child(4)"))
  wait(500ms)
  expect (tab.attribute(profile, "d") else "").contains(" 22 -4 ")
}
