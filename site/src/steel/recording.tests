import codec
import sha256
import ./sheet { Sheet }
import ./spot { Spot }
import ./tone { ticks_a_second }
import ./wav { wav_of }

pub const tap_in_middle = Touch.tap(Spot { x: 500, y: 500 })

pub fn recording_of(touches: [(OpenTick, Touch)], ring: Ring = :normal) -> Recording {
  var recording = Recording(Sheet.battered().dents, Pose {}, ring)
  for (tick, touch) in touches { recording.add(tick, touch) }

  recording
}

fn seconds_of(touches: [(OpenTick, Touch)]) -> F64 {
  F64(recording_of(touches).ticks()) / F64(ticks_a_second)
}

test "a tap sounds at once, lasts about seven seconds, and dies away to zeros" {
  recording = recording_of([(0, tap_in_middle)])
  sound = recording.sound()
  expect sound.size == recording.ticks() * samples_a_tick
  expect 6.5 < F64(sound.size) / 96_000.0 < 7.5
  expect sound[..960].any(sample => sample.abs() > 0.05)

  // Just its last tick is zeros, and the half second before that is too quiet for 16-bit sound.
  end = sound.find_last_where(sample => sample != 0.0) else panic("nothing was heard")
  expect sound.size - 2 * samples_a_tick <= end < sound.size - samples_a_tick
  expect sound[end - 48_000..].all(sample => sample.abs() < 1.0 / 32_768.0)
}

test "a cue is played to its end" { expect 10.5 < seconds_of([(0, :perform(:pop))]) < 12.0 }

test "a tap lasts twice as long at Long, and half as long at Short" {
  ticks = Ring.all.map(ring => F64(recording_of([(0, tap_in_middle)], ring: ring).ticks()))
  expect (ticks[0] / ticks[1]).is_near(0.5, 0.01) and (ticks[2] / ticks[1]).is_near(2.0, 0.1)
}

test "a silence between two touches is kept" {
  expect 26.5 < seconds_of([(0, tap_in_middle), (20 * ticks_a_second, tap_in_middle)]) < 27.5
}

test "a tick's touches are given in the order that they came" {
  expect seconds_of([(0, tap_in_middle), (0, :hush)]) < 1.0
  expect seconds_of([(0, :hush), (0, tap_in_middle)]) > 6.0
}

test "a take that makes no sound is one tick of zeros" {
  expect recording_of([(0, :remove_dents)]).sound() == List.filled(samples_a_tick, F32(0.0))
}

const stored_take = """
  \{"dents":[\{"spot":\{"x":340,"y":150},"depth":2,"side":"outward","clicks":1}],
  "pose":\{"bend":20000,"lift":0},
  "touches":[[0,[\{"hammer":\{"x":600,"y":700}}]],[9,[\{"move":\{"bend":90000,"lift":-50000}}]],
  [99,[\{"push_dent":1},\{"perform":"storm"}]],[4500,[\{"tap":\{"x":500,"y":500}}]],
  [4600,["remove_dents"]],[4700,["hush"]]],"last_touched":4700}
  """

// A stored take has only its touches, so any change to the sheet's voice would change the takes
// that people have kept. If this fails, keep the old voice for them.
test "a take that's already been stored still makes the same file" {
  file = wav_of(json.decode<Recording>(stored_take).sound())
  expect codec.hex(sha256.sha256(file))
    == "53395ebde254dd089bb8b5abf0da8444ffef0d05ecfb20841cd2e18d6b6b632c"
}

// The page stored this, and saved its file, when a held glove could still lift a hush.
const take_with_lifted_hush = """
  \{"dents":[\{"spot":\{"x":170,"y":850},"depth":1,"side":"inward","clicks":0},
  \{"spot":\{"x":340,"y":150},"depth":2,"side":"inward","clicks":0},
  \{"spot":\{"x":760,"y":160},"depth":3,"side":"inward","clicks":0}],
  "pose":\{"bend":0,"lift":0},"ring":"long","touches":[
  [0,[\{"move":\{"bend":0,"lift":88270}}]],[72,[\{"move":\{"bend":0,"lift":-88270}}]],
  [143,[\{"move":\{"bend":0,"lift":88270}}]],[211,[\{"move":\{"bend":0,"lift":-88270}}]],
  [275,[\{"move":\{"bend":0,"lift":88270}}]],[354,[\{"move":\{"bend":0,"lift":-88270}}]],
  [432,[\{"move":\{"bend":0,"lift":88270}}]],[504,[\{"move":\{"bend":0,"lift":-88270}}]],
  [579,[\{"move":\{"bend":0,"lift":88270}}]],[654,[\{"move":\{"bend":0,"lift":-88270}}]],
  [737,["hush"]],[752,[\{"move":\{"bend":757,"lift":-88270}}]],[820,[\{"move":\{"bend":0,"lift":0}}]]
  ],"last_touched":820}
  """

test "a stored take whose hush was lifted by letting go keeps its long tail" {
  set_time_limit(2m)
  file = wav_of(json.decode<Recording>(take_with_lifted_hush).sound())
  expect codec.hex(sha256.sha256(file))
    == "7138f64e60bc7a18ba166b3861e6faac40cf56090a28dbbd4d26e36f67b5f958"
}

test "a take is stored with its ring, and each change to it" {
  recording = recording_of([(0, tap_in_middle), (99, :let_ring(:short))], ring: :long)
  expect json.decode<Recording>(json.encode(recording)) == recording
}

test "a stored take that has a touch after its last is refused" {
  expect json.try_decode<Recording>(stored_take.replace(":4700}", ":4699}")) is none
}
