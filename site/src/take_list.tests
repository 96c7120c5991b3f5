import codec
import sha256
import test_tabs { BrowserTab, TestFile, becomes_true, css, role, wait }
import ./helpers {
  NoSpeakers, cues_playing, lengths_listed, open_on_phone, open_studio, pitch_shown, pops_shown,
  record_keys, recorder_says, ring_shown, saved_file, sides_shown, sound_shown, stage, takes_listed,
}
import ./speakers { Speakers }
import ./steel/recording { recording_of }
import ./steel/spot { Spot }
import ./steel/wav { wav_of }

with test_tabs, Speakers = NoSpeakers {}

test "the Pop cue is played back with its own dents, and then the sheet is smooth again" {
  set_time_limit(3m)
  tab = open_on_phone()
  record_keys(tab, ["3"])
  expect lengths_listed(tab) == ["10.9 s"]
  expect cues_playing(tab) == ["Pop"]
  wait(4s)
  tab.click("Smooth them out")
  tab.click("Play Take 1")
  expect becomes_true(2s, () => tab.count(css(".dent")) == 3)
  expect recorder_says(tab) == "Playing Take 1" and tab.is_disabled("Use its dents, Take 1")
  wait(6s)
  expect sides_shown(tab) == ["1 in", "2 in", "3 in"]
  expect pops_shown(tab) == ["4 pops", "4 pops", "4 pops"]
  wait(6s)
  expect recorder_says(tab) == "" and sound_shown(tab) == "Silent" and sides_shown(tab) == []
}

test "Hush or Stop ends a playback, and the player has their own sheet back" {
  set_time_limit(3m)
  tab = open_on_phone()
  record_keys(tab, ["2"])
  tab.click("Smooth them out")
  tab.type("Hold a bend", "100")
  tab.click("Play Take 1")
  wait(1500ms)
  expect sound_shown(tab) == "Crash!" and tab.count(css(".dent")) == 3
  expect tab.attribute("Whoop", "aria-disabled") == "true"
  tab.click(each("Hush", "Stop"))
  wait(2s)
  expect sound_shown(tab) == "Silent" and sides_shown(tab) == []
  expect pitch_shown(tab) == "Whoop at 523 Hz"
  tab.press("s")
  wait(500ms)
  expect sound_shown(tab) == "Ringing"
}

fn is_in_view(tab: BrowserTab, target: Str, height: Int) -> Bool {
  box = tab.bounding_box(target)
  box.y.round() >= 0.0 and (box.y + box.height).round() <= F64(height)
}

test "on a phone, Play brings the whole sheet and Stop into view" {
  tab = open_on_phone()
  record_keys(tab, ["s"])
  tab.scroll_by(css("h1"), 0.0, 2000.0)
  wait(500ms)
  expect is_in_view(tab, "Play Take 1", 800) and not is_in_view(tab, css(stage), 800)
  tab.click("Play Take 1")
  wait(1s)
  expect recorder_says(tab) == "Playing Take 1"
  expect is_in_view(tab, css(stage), 800) and is_in_view(tab, "Stop", 800)
}

test "Play scrolls nothing if the whole sheet and Stop are in view already" {
  (width, height) = each((1280, 800), (390, 1100))
  tab = open_studio(frames_a_second: 2)
  tab.resize(width, height)
  record_keys(tab, ["s"])
  tab.scroll_by(css(".takes"), 0.0, 40.0)
  wait(500ms)
  targets = [css(stage), "Stop", "Play Take 1"]
  before = targets.map(target => tab.bounding_box(target))
  tab.click("Play Take 1")
  wait(1s)
  expect recorder_says(tab) == "Playing Take 1"
  expect targets.map(target => tab.bounding_box(target)) == before
}

test "R ends a playback, and no take can be played or lend its dents until Stop" {
  tab = open_on_phone()
  record_keys(tab, ["s"])
  tab.click("Play Take 1")
  wait(1500ms)
  for (key, words) in [("r", "Ready"), ("s", "Recording"), ("r", "")] {
    tab.press(key)
    wait(1s)
    expect recorder_says(tab) == words
    expect tab.is_disabled("Play Take 1") == (words != "")
    expect tab.is_disabled("Use its dents, Take 1") == (words != "")
  }
}

test "a playback shows the take's rings and takes no other, and then the player's is back" {
  set_time_limit(3m)
  tab = open_on_phone()
  tab.click("Long")
  record_keys(tab, ["s", "s", "l"])
  tab.reload()
  tab.click("Play Take 1")
  wait(1s)
  expect ring_shown(tab) == "Long" and tab.attribute("Short", "aria-disabled") == "true"
  tab.press("l")
  wait(500ms)
  expect ring_shown(tab) == "Long"
  wait(1500ms)
  expect ring_shown(tab) == "Short"
  wait(4s)
  expect recorder_says(tab) == "" and ring_shown(tab) == "Normal"
}

test "after a reload, a take's dents come back without a sound, and go on counting" {
  tab = open_on_phone()
  tab.click(css(".dent:nth-child(2)"))
  record_keys(tab, ["s"])
  tab.reload()
  expect sides_shown(tab) == ["1 in", "2 in", "3 in"] and takes_listed(tab) == ["Take 1"]
  tab.click("Use its dents, Take 1")
  wait(1s)
  expect sound_shown(tab) == "Silent"
  expect tab.name_of(css(".dent:nth-child(2)")) == "Dent 2, out, depth 2 of 3, 1 pop"
  tab.click(css(".dent:nth-child(2)"))
  wait(500ms)
  expect sound_shown(tab) == "Ringing"
  expect tab.name_of(css(".dent:nth-child(2)")) == "Dent 2, in, depth 2 of 3, 2 pops"
}

fn pops_marked(tab: BrowserTab) -> Int { tab.count(css(".dent-mark .pop")) }

test "a swap marks no pop on the picture, but a playback's own pops are marked" {
  set_time_limit(3m)
  tab = open_on_phone()
  tab.click(css(".dent:nth-child(2)"))
  tab.click("Record")
  wait(1500ms)
  for step in [
    css(".dent:nth-child(3)"),
    "Hush",
    "Stop",
    "Smooth them out",
    "Use its dents, Take 1",
  ] {
    tab.click(step)
    wait(1s)
  }

  expect pops_shown(tab) == ["0 pops", "1 pop", "0 pops"] and pops_marked(tab) == 0
  tab.click("Play Take 1")
  wait(1s)
  expect pops_shown(tab) == ["0 pops", "1 pop", "1 pop"] and pops_marked(tab) == 1
  wait(2s)
  expect pops_shown(tab) == ["0 pops", "1 pop", "0 pops"] and pops_marked(tab) == 0
}

test "Save downloads the take's sound, and the same file after a reload" {
  set_time_limit(3m)
  tab = open_on_phone()
  record_keys(tab, ["s"])
  file = saved_file(tab, "Take 1")
  expect file.name == "steel-sheet-take-1.wav"
  expect file.body == wav_of(recording_of([(0, :tap(Spot { x: 500, y: 500 }))]).sound())
  tab.reload()
  tab.click("Smooth them out")
  expect saved_file(tab, "Take 1") == file
}

test "each row plays, saves and lends the dents of its own take" {
  set_time_limit(5m)
  tab = open_on_phone()
  record_keys(tab, ["s"])
  wait(8s)
  tab.click(css(".dent:nth-child(2)"))
  record_keys(tab, ["2"])
  tab.click("Smooth them out")
  expect lengths_listed(tab) == ["7.3 s", "10.9 s"]

  for (name, cues, sound) in [("Take 1", 0, "Ringing"), ("Take 2", 1, "Crash!")] {
    tab.click("Play {name}")
    expect becomes_true(2s, () => sides_shown(tab).size == 3)
    wait(1s)
    expect recorder_says(tab) == "Playing {name}" and sound_shown(tab) == sound
    expect cues_playing(tab) == List.filled(cues, "Thunder")
    tab.click("Stop")
    wait(1500ms)
  }

  // test/work_in_an_outage.mjs expects this same file.
  tap = saved_file(tab, "Take 1").body
  expect tap.size == 2_105_132 and saved_file(tab, "Take 2").body.size == 3_145_004
  expect codec.hex(sha256.sha256(tap))
    == "eb8df0e3ed3e0ffc7a47c1059ba45b95609efa95136d333f4d5db528a582f567"

  tab.click("Use its dents, Take 2")
  wait(500ms)
  expect sides_shown(tab) == ["1 in", "2 out", "3 in"]
  expect pops_shown(tab) == ["0 pops", "1 pop", "0 pops"]
  tab.click("Use its dents, Take 1")
  wait(500ms)
  expect sides_shown(tab) == ["1 in", "2 in", "3 in"]
  expect pops_shown(tab) == ["0 pops", "0 pops", "0 pops"]
}

fn delete(tab: BrowserTab, name: Str, answer: Str) {
  tab.click("Delete {name}")
  expect tab.has_text(css("dialog"), "Delete {name}?")
  tab.click(css("dialog button", text: answer))
  wait(500ms)
}

test "the question before a Delete has room between its title and the line under it" {
  tab = open_studio(frames_a_second: 2)
  tab.resize(each(1280, 390), 800)
  record_keys(tab, ["s"])
  tab.click("Delete Take 1")
  wait(1s)
  title = tab.bounding_box(css("dialog h2", text: "Delete Take 1?"))
  detail = tab.bounding_box(css("dialog p", text: "This can’t be undone."))
  expect detail.y >= title.y + title.height + 4.0
}

test "with eight takes Record is off and says why, and the next is one above the highest" {
  set_time_limit(5m)
  tab = open_on_phone()
  for _ in 0..8 { record_keys(tab, ["s"]) }

  expect tab.is_disabled("Record") and tab.has_text(css(".recorder"), "room for eight takes")
  tab.press("r")
  wait(1s)
  expect recorder_says(tab) == "" and sound_shown(tab) != "Silent"
  delete(tab, "Take 3", "Cancel")
  expect takes_listed(tab).size == 8
  delete(tab, "Take 3", "Delete")
  expect not tab.has_text(css(".recorder"), "room for eight takes")
  record_keys(tab, ["s"])
  tab.reload()
  expect takes_listed(tab) == [1, 2, 4, 5, 6, 7, 8, 9].map(number => "Take {number}")
}

test "deleting the take that's playing ends it, and its number is free again" {
  tab = open_on_phone()
  record_keys(tab, ["s"])
  tab.click("Play Take 1")
  wait(1500ms)
  delete(tab, "Take 1", "Delete")
  wait(1s)
  expect recorder_says(tab) == "" and sound_shown(tab) == "Silent" and takes_listed(tab) == []
  record_keys(tab, ["s"])
  expect takes_listed(tab) == ["Take 1"]
}

test "a take can be recorded, played and deleted by keyboard alone" {
  tab = open_on_phone()
  for (button, key) in [("Record", "enter"), ("Record", "s"), ("Stop", "space")] {
    tab.press_in(button, key)
    wait(1s)
  }

  tab.press_in("Play Take 1", "enter")
  wait(1s)
  expect recorder_says(tab) == "Playing Take 1"
  for key in ["escape", "tab", "tab", "tab", "enter"] {
    tab.press(key)
    wait(1s)
  }

  tab.press_in(css("dialog button", text: "Delete"), "enter")
  wait(500ms)
  expect takes_listed(tab) == [] and tab.is_focused(css(".takes"))
  tab.press("r")
  wait(1s)
  expect recorder_says(tab) == "Ready"
}
