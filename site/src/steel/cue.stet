// Short performances, which work the sheet only in ways that a player could: by moving the hands,
// and by tapping.
import json { Json }
import math { pi, tau }
import ./hands { Pose, stretch_of }
import ./spot { Spot }
import ./time_limits { cue_ticks_limit }
import ./tone { Blow, ticks_a_second }

pub table Cue | title: Str        | how: Str                 | seconds: F64 {
  whoop       | "Whoop"           | "Quick flexing"          | 2.4
  thunder     | "Thunder"         | "Hard shaking"           | 4.0
  pop         | "Pop"             | "Slow bends"             | 5.0
  storm       | "The whole storm" | "Rain, wind and thunder" | 17.0
}

pub Cue is Json

// A time within a cue.
pub type Tick = Int where 0 <= it <= cue_ticks_limit

pub fn Cue.ticks(self) -> Tick {
  // No cue reaches the limit, so none is cut short.
  claim result < cue_ticks_limit

  (@seconds * F64(ticks_a_second)).to_int_clamped(0, cue_ticks_limit)
}

fn seconds_at(tick: Tick) -> F64 { F64(tick) / F64(ticks_a_second) }

pub fn Cue.pose_at(self, tick: Tick) -> Pose {
  time = seconds_at(tick)
  (bend, lift) = match self {
    :whoop => (whooping(time), 0.0)
    :thunder => (0.0, shaking(time, thunderclap(time)))
    :pop => ((tau * time / 2.5).sin(), 0.0)
    :storm => (wind(time), shaking(time, storm_strength(time)))
  }

  Pose { bend: stretch_of(bend), lift: stretch_of(lift) }
}

// It never quite flattens the sheet, so that the dents don't pop at every stroke.
fn whooping(time: F64) -> F64 { 1.15 * (pi * time / 0.4).sin().powi(2) - 0.25 }

fn shaking(time: F64, strength: F64) -> F64 {
  strength * (tau * 5.3 * time + (2.1 * time).sin()).sin()
}

// From 0 up to 1 and back again, between two times.
fn swell(time: F64, start: F64, end: F64) -> F64 {
  if start < time < end { (pi * (time - start) / (end - start)).sin() } else { 0.0 }
}

// A crack, and then two rolls as it comes back from the hills.
fn thunderclap(time: F64) -> F64 {
  1.2 * swell(time, -0.1, 1.1) + 0.55 * swell(time, 1.2, 2.7) + 0.36 * swell(time, 2.5, 4.0)
}

fn storm_strength(time: F64) -> F64 {
  0.33 * swell(time, 2.0, 4.5)
    + 0.5 * swell(time, 7.0, 9.0)
    + thunderclap(time - 10.3)
    + 0.22 * swell(time, 14.0, 17.0)
}

fn wind(time: F64) -> F64 {
  swell(time, 3.8, 8.0) * (0.55 + 0.45 * (tau * 0.9 * time).sin()) - swell(time, 9.0, 10.2)
}

// The storm's rain is a patter of fingertips. Multiplying by large numbers scatters it, and in the
// same way each time.
pub fn Cue.blow_at(self, tick: Tick) -> Blow? {
  if self != :storm or tick * tick % 1009 > 30 { return none }
  spot = Spot { x: 60 + tick * 7919 % 880, y: tick * 104_729 % 1000 }
  Blow { spot, force: 12 + tick * 31 % 36, brightness: 3500.0 }
}
