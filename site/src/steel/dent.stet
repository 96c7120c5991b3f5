// A dent is a small dome, which is at rest either pushed in or bulging out, and nowhere between.
import json { Json }
import ./shape { Shape }
import ./spot { Spot }
import ./tone { Blow, Tone }

pub const max_depth = 3
pub type Depth = Int where 1 <= it <= max_depth

pub table Side | word: Str {
  inward       | "in"
  outward      | "out"
}

// Every dent is hammered inward, so its clicks alone say which side it's on. No code can change one
// without the other.
pub type Dent {
  pub readonly spot: Spot,
  pub readonly depth: Depth,
  pub readonly side: Side = :inward,
  pub readonly clicks: Int = 0,
}
  claim @clicks >= 0 and (@side == :outward) == (@clicks % 2 == 1)

pub Side is Json
pub Dent is Json

pub fn Dent.new(spot: Spot, depth: Depth = 1) -> Dent { Dent { spot, depth } }

// This is one click if the dent has changed sides, and otherwise none.
pub spec fn clicks_owed(before: Dent, after: Dent) -> Int {
  if before.side == after.side { 0 } else { 1 }
}

// The dome snaps hard, and gives the rest of the sheet a light knock.
fn blow_of_click(shape: Shape, spot: Spot) -> Blow {
  claim result.spot == spot

  Blow { spot, force: if shape == :bump(spot) { 400 } else { 60 }, brightness: 6000.0 }
}

pub spec fn after_click(tone: Tone, spot: Spot) -> Tone {
  tone.after_blow(blow_of_click(tone.shape, spot))
}

spec fn has_rung_one_click(before: [Tone], after: [Tone], spot: Spot) -> Bool {
  after.size == before.size
    and every i, tone in before { identical(after[i], after_click(tone, spot)) }
}

pub fn sound_click(edit tones: [Tone], spot: Spot) {
  // It strikes every tone once, and a ringing one as hard as a silent one.
  claim has_rung_one_click(old tones, tones, spot)

  // A click is never silent: it rings every tone that moves the dent's spot.
  claim every i, before in old tones {
    before.energy > 0 or before.shape.reach_at(spot) == 0 or tones[i].energy > 0
  }

  for edit tone in tones { tone.strike(blow_of_click(tone.shape, spot)) }
}

pub fn Dent.turn_over(edit self, edit tones: [Tone]) {
  claim @side != old @side and @clicks == old @clicks + 1
  claim sound_click.calls.size == 1
  claim before sound_click(_, spot) { spot == old @spot }
  claim has_rung_one_click(old tones, tones, @spot)

  @side = if @side == :inward { :outward } else { :inward }
  @clicks += 1
  sound_click(edit tones, @spot)
}

// The bend that turns the dent over, in the hands' units. A deep dent takes more, and so does one
// that's near an edge, where the sheet curves least.
pub fn Dent.resistance(self) -> Int { 14_000 + 19_000 * @depth + 40 * (@spot.x - 500).abs() }

// Arching the sheet pushes a dent out, and flattening it pulls the dent in.
fn Dent.gives_way(self, bend: Int) -> Bool {
  match @side {
    :inward => bend > @resistance()
    :outward => bend < -@resistance()
  }
}

pub fn Dent.strain(edit self, bend: Int, edit tones: [Tone]) {
  claim @clicks == old @clicks + clicks_owed(old self, self)
  claim sound_click.calls.size == clicks_owed(old self, self)
  claim if @side == old @side {
    identical(self, old self) and identical(tones, old tones)
  } else {
    has_rung_one_click(old tones, tones, @spot)
  }

  // It doesn't chatter under a steady bend, or turn over on a sheet that's hardly bent.
  claim not @gives_way(bend)
  claim if bend.abs() <= 30_000 { identical(self, old self) }

  // A full bend turns any dent, so none can get stuck.
  claim if bend >= 100_000 { @side == :outward }
  claim if bend <= -100_000 { @side == :inward }

  if @gives_way(bend) { @turn_over(edit tones) }
}

// The hammer knocks a bulge back in, and drives a hollow deeper.
pub spec fn Dent.after_hammer(self) -> Dent {
  match @side {
    :outward => Dent { ..self, side: :inward, clicks: @clicks + 1 }
    :inward => Dent { ..self, depth: min(@depth + 1, max_depth) }
  }
}

pub fn Dent.hammer(edit self, edit tones: [Tone]) {
  claim identical(self, old @after_hammer())
  claim @side == :inward and @clicks == old @clicks + clicks_owed(old self, self)
  claim sound_click.calls.size == clicks_owed(old self, self)
  claim if @side == old @side {
    identical(tones, old tones)
  } else {
    has_rung_one_click(old tones, tones, @spot)
  }

  if @side == :outward { @turn_over(edit tones) } else { @depth = min(@depth + 1, max_depth) }
}

// How many semitones the dent adds to a tone that moves its spot the most.
pub fn Dent.stiffness(self) -> F64 {
  0.8 * F64(@depth) + (if @side == :outward { 1.0 } else { 0.0 })
}

// Like the bowls of a steel pan, the dents each have a note, which is this many semitones above the
// lowest. It's higher to the right, when deeper and when out. The scale is pentatonic, so that any
// run of pops makes a tune.
pub fn Dent.note(self) -> Int {
  step = @spot.x / 150 + @depth - 1 + (if @side == :outward { 2 } else { 0 })
  12 * (step / 5) + [0, 3, 5, 7, 10][step % 5]
}
