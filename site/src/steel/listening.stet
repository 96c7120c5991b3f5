// What a listener would say of the sheet, for the page to put in words.
import ./glimpse { Glimpse }
import ./mixer { carrying }

pub table Sound | word: Str {
  silence       | "Silent"
  fading        | "Fading"
  ringing       | "Ringing"
  thunder       | "Thunder"
  crash         | "Crash!"
}

// The energy that's carried to the ear by the tones between two pitches, where 1 is a loud sound.
pub fn power_between(glimpse: Glimpse, low: F64, high: F64) -> F64 {
  var power = 0.0
  for i, hertz in glimpse.hertz {
    if low <= hertz < high { power += (glimpse.amplitudes[i] * carrying(hertz)).powi(2) }
  }

  power / 1e13
}

// How near the sheet is to its brightest crash, from 0 to 1.
pub fn brilliance(glimpse: Glimpse) -> F64 {
  min(power_between(glimpse, 2000.0, 24_000.0) / 1.2, 1.0)
}

pub fn sound_of(glimpse: Glimpse) -> Sound {
  power = power_between(glimpse, 0.0, 24_000.0)
  if glimpse.is_silent() { return :silence }
  if power < 0.001 { return :fading }
  if brilliance(glimpse) > 0.5 { return :crash }
  if power_between(glimpse, 0.0, 300.0) > 0.3 { :thunder } else { :ringing }
}
