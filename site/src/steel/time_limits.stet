// How long the sound can last once the sheet is left alone. Each limit follows from those above it.
// The promises to the player are written out and not added up, so that no change to the model can
// loosen one. The claim below each shows that it has room for its parts.
import ./tone { ticks_a_second }

// First the hands glide to a stop. Then the energy drains, as slowly as `max_life_at_long` lets it.
const max_gliding_ticks = 1 * ticks_a_second
pub const max_draining_ticks = 24 * ticks_a_second
pub const max_settling_ticks = max_gliding_ticks + max_draining_ticks

// A hush may come before that. It's long enough to take the loudest crash down to nothing.
pub const hushing_ticks = 260
pub const promised_seconds = 30
claim hushing_ticks + max_settling_ticks < promised_seconds * ticks_a_second

// Or a cue may, and every cue is shorter than this.
pub const cue_ticks_limit = 19 * ticks_a_second
pub const promised_seconds_with_cue = 45
claim cue_ticks_limit + max_settling_ticks < promised_seconds_with_cue * ticks_a_second

// A take is open to touches for this long, counting from its first. Its last may start a cue.
pub const open_ticks = 60 * ticks_a_second
pub const max_take_ticks = open_ticks + promised_seconds_with_cue * ticks_a_second

// A playback waits for the sheet to fall silent, and is then played to its end.
pub const promised_seconds_with_playback = 150

claim promised_seconds_with_cue * ticks_a_second + max_take_ticks
  <= promised_seconds_with_playback * ticks_a_second
