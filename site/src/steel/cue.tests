import ./glimpse { Glimpse }
import ./instrument { Instrument, seen_after }
import ./listening { sound_of }
import ./sheet { Sheet }

// A glimpse for each tenth of a second or so.
fn performance_of(cue: Cue, sheet: Sheet) -> List<Glimpse> {
  var instrument = Instrument(sheet)
  instrument.touch(:perform(cue))
  List.filled_by(cue.ticks() / 25 + 2, _ => seen_after(edit instrument, [], 25))
}

test "the whoop sweeps up and down six times, and never thunders" {
  glimpses = performance_of(:whoop, Sheet())
  var sweeps = 0
  for i in 1..glimpses.size {
    if glimpses[i - 1].hertz[1] < 300.0 <= glimpses[i].hertz[1] { sweeps += 1 }
  }

  expect sweeps == 6
  expect glimpses.all(glimpse => sound_of(glimpse) == :ringing)
}

test "the thunder and the storm both roll and crash" {
  sounds = performance_of(each(Cue.thunder, Cue.storm), Sheet.battered()).map(sound_of)
  expect sounds.has(:thunder) and sounds.has(:crash)
}

test "the storm's rain rings the sheet before the hands have moved" {
  var instrument = Instrument(Sheet())
  seen = seen_after(edit instrument, [:perform(:storm)], ticks_a_second)
  expect seen.pose == Pose {} and sound_of(seen) == :ringing
}

test "the slow bends pop every dent out and in, twice" {
  last = performance_of(:pop, Sheet.battered()).last() else panic("there are glimpses")
  expect last.dents.map(dent => dent.clicks) == [4, 4, 4]
}

test "every cue ends, and the sheet then falls silent" {
  cue = each(Cue.whoop, Cue.thunder, Cue.pop, Cue.storm)
  var instrument = Instrument(Sheet.battered())
  expect seen_after(edit instrument, [:perform(cue)], cue.ticks() - 1).cue == cue
  ending = seen_after(edit instrument, [], 12 * ticks_a_second)
  expect ending.cue is none and ending.is_silent() and ending.pose == Pose {}
}
