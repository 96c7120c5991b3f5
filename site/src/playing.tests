import test_tabs { BrowserTab, css, wait }
import ./helpers {
  NoSpeakers, click_at, color_at, open_smooth_studio, open_studio, pitch_shown, recorder_says,
  sound_shown, stage,
}
import ./speakers { Speakers }

with test_tabs, Speakers = NoSpeakers {}

// The flap that a move leaves has to die down before the pitch is steady.
fn settled_pitch(tab: BrowserTab) -> Text {
  wait(2s)
  pitch_shown(tab)
}

// sheet.tests works these three out.
const flat = "Whoop at 14 Hz"
const at_rest = "Whoop at 178 Hz"
const arched = "Whoop at 523 Hz"

test "pushing a glove in arches the sheet and raises its pitch, until it's let go" {
  tab = open_smooth_studio(frames_a_second: 4)
  expect pitch_shown(tab) == at_rest and color_at(tab, 200.0, 200.0).a == 255
  tab.point_at(css(stage), 130.0, 330.0)
  tab.pointer_down()
  tab.point_at(css(stage), 320.0, 330.0)
  expect settled_pitch(tab) == arched and color_at(tab, 200.0, 200.0).a == 0
  tab.pointer_up()
  expect settled_pitch(tab) == at_rest
}

test "taking hold of a thumb doesn't tap the sheet under it" {
  tab = open_smooth_studio()
  click_at(tab, 205.0, 295.0)
  wait(500ms)
  expect sound_shown(tab) == "Silent"
}

test "shaking it hard makes a crash" {
  tab = open_smooth_studio()
  tab.point_at(css(stage), 870.0, 330.0)
  tab.pointer_down()
  for y in [230.0, 430.0, 230.0, 430.0, 230.0, 430.0] {
    tab.point_at(css(stage), 870.0, y)
    wait(100ms)
  }

  expect sound_shown(tab) == "Crash!"
}

test "a second finger can tap while the first bends, and an interrupted touch lets go" {
  tab = open_smooth_studio(frames_a_second: 4)
  tab.finger_down(css(stage), 130.0, 330.0)
  tab.finger_move(css(stage), 320.0, 330.0)
  wait(3s)
  expect sound_shown(tab) == "Fading"
  tab.finger_down(css(stage), 600.0, 250.0, finger: 2)
  tab.finger_up(finger: 2)
  wait(500ms)
  expect sound_shown(tab) == "Ringing" and settled_pitch(tab) == arched
  tab.cancel_touch()
  expect settled_pitch(tab) == at_rest
}

test "a finger can take a glove while another is still down from a tap" {
  tab = open_smooth_studio(frames_a_second: 4)
  tab.finger_down(css(stage), 600.0, 250.0)
  tab.finger_down(css(stage), 130.0, 330.0, finger: 2)
  tab.finger_up()
  tab.finger_move(css(stage), 320.0, 330.0, finger: 2)
  expect settled_pitch(tab) == arched
}

// Taps along with the storm, in a window of this width, with a finger that slips by some pixels.
fn storm_survives_slip(width: Int, rightward: F64, downward: F64) -> Bool {
  tab = open_studio(frames_a_second: 4)
  tab.resize(width, 900)
  tab.click("The whole storm")
  wait(500ms)
  units_a_pixel = 1000.0 / tab.bounding_box(css(stage)).width
  tab.finger_down(css(stage), 600.0, 250.0)
  tab.finger_move(css(stage), 600.0 + rightward * units_a_pixel, 250.0 + downward * units_a_pixel)
  tab.finger_up()
  wait(500ms)
  tab.attribute("The whole storm", "aria-pressed") == "true"
}

test "on a phone, a tap that slips by three pixels doesn't stop a cue" {
  expect storm_survives_slip(390, 3.0, 0.0)
}

// Phones let a tap slip by about eight pixels.
test "in a window of any size, a slip is still a tap and a longer move takes the sheet" {
  set_time_limit(3m)
  width = each(320, 820, 1920)
  (rightward, downward) = each((1.0, 0.0), (0.0, -1.0), (-0.7, 0.7))
  pixels = each(8.0, 16.0)
  expect storm_survives_slip(width, rightward * pixels, downward * pixels) == (pixels == 8.0)
}

test "the arrow keys bend it while they're held" {
  tab = open_smooth_studio(frames_a_second: 4)
  tab.key_down("left")
  expect settled_pitch(tab) == flat
  tab.key_up("left")
  expect settled_pitch(tab) == at_rest
}

test "the slider holds a bend, and keeps the arrow keys while it has the focus" {
  tab = open_smooth_studio(frames_a_second: 4)
  tab.type("Hold a bend", "100")
  expect settled_pitch(tab) == arched
  tab.press_in("Hold a bend", "left")
  expect tab.value("Hold a bend") == "95"
}

test "a key that's held when the window is left is let go" {
  tab = open_smooth_studio(frames_a_second: 4)
  tab.key_down("right")
  expect settled_pitch(tab) == arched
  tab.hide()
  tab.show()
  expect settled_pitch(tab) == at_rest
}

test "letting go of a glove doesn't lift a hush, and a new drag shakes the sheet" {
  tab = open_studio()
  tab.click("Long")
  tab.point_at(css(stage), 130.0, 330.0)
  tab.pointer_down()
  for y in [230.0, 430.0, 230.0, 430.0] {
    tab.point_at(css(stage), 130.0, y)
    wait(100ms)
  }

  tab.press("escape")
  tab.point_at(css(stage), 131.0, 430.0)
  wait(200ms)
  tab.pointer_up()
  wait(800ms)
  expect sound_shown(tab) == "Silent"
  tab.point_at(css(stage), 130.0, 330.0)
  tab.pointer_down()
  tab.point_at(css(stage), 130.0, 230.0)
  wait(1s)
  expect sound_shown(tab) != "Silent"
}

test "a hush lets go of an arrow until it's pressed again, and leaves the slider's bend" {
  tab = open_smooth_studio(frames_a_second: 4)
  tab.click("Long")
  tab.key_down("right")
  wait(1s)
  tab.press("escape")
  tab.key_repeat("right")
  wait(1s)
  expect sound_shown(tab) == "Silent" and pitch_shown(tab) == at_rest
  tab.key_up("right")
  tab.click("Normal")
  tab.key_down("right")
  expect settled_pitch(tab) == arched
  tab.key_up("right")
  tab.type("Hold a bend", "100")
  tab.click("Hush")
  expect settled_pitch(tab) == arched and sound_shown(tab) == "Silent"
}

type Grip = mouse | finger | arrow | arrow_on_slider | arrow_with_shift

fn take_hold(tab: BrowserTab, grip: Grip) {
  match grip {
    :mouse => {
      tab.point_at(css(stage), 130.0, 330.0)
      tab.pointer_down()
      tab.point_at(css(stage), 250.0, 230.0)
    }
    :finger => {
      tab.finger_down(css(stage), 130.0, 330.0)
      tab.finger_move(css(stage), 250.0, 230.0)
    }
    :arrow => tab.key_down("right")
    :arrow_on_slider => {
      tab.focus("Hold a bend")
      tab.key_down("right")
    }
    :arrow_with_shift => {
      tab.key_down("shift")
      tab.key_down("right")
      tab.key_up("shift")
    }
  }
}

// All that can still come of a press.
fn carry_on_and_let_go(tab: BrowserTab, grip: Grip) {
  match grip {
    :mouse => {
      tab.point_at(css(stage), 130.0, 430.0)
      tab.pointer_up()
    }
    :finger => {
      tab.finger_move(css(stage), 130.0, 430.0)
      tab.finger_up()
    }
    :arrow | :arrow_on_slider | :arrow_with_shift => {
      tab.key_repeat("right")
      tab.key_up("right")
    }
  }
}

// The sheet is taken hold of first, and then the keys bring the recorder to each of its states.
test "however the sheet is held, a hush leaves it silent at the slider's bend, and begins no take" {
  set_time_limit(5m)
  (keys, words) = each(("s", ""), ("r", "Ready"), ("rs", "Recording"))
  grip = Grip.all[each(0..5)]
  tab = open_smooth_studio(frames_a_second: 4)
  tab.click("Long")
  take_hold(tab, grip)
  slider = tab.value("Hold a bend")
  for key in keys.chars {
    tab.press("{key}")
    wait(1s)
  }

  tab.press("escape")
  carry_on_and_let_go(tab, grip)
  wait(1s)
  expect sound_shown(tab) == "Silent" and recorder_says(tab) == words
  expect tab.value("Hold a bend") == slider and (slider != "0" or pitch_shown(tab) == at_rest)
}
