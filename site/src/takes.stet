// The takes, which are kept in the browser, and what can be done with them.
import json { Json }
import page
import storage
import worker
import ./player
import ./steel/recording { Recording }
import ./steel/tone { ticks_a_second }

const max_takes = 8

// A take is stored as soon as it's closed. Its length is worked out a moment later.
pub data Take is Json { number: Int, recording: Recording, ticks: Int? = none }

pub fn Take.name(self) -> Text { "Take {@number}" }

pub fn in_seconds(ticks: Int) -> Text { "{(F64(ticks) / F64(ticks_a_second)).to_fixed(1)} s" }

// The keys are random, so that two tabs can't overwrite each other's takes.
live stored = storage.records<Take>("takes", shows_notice: false)

pub live keys = @stored.all.keys().sorted_by(key => @stored.all.get(key)?.number else 0)
pub live is_full = @stored.all.size >= max_takes
pub live could_not_store = @stored.has_failed

// Until the list has been read, there's no telling whether it has room.
pub live can_record = not @stored.is_loading and not @is_full

pub fn find(key: Str) -> Take? { @stored.all.get(key) }

pub fn record_or_stop() {
  if player.status.is_recording() {
    player.give_order(:stop)
  } else if @can_record {
    player.give_order(:record)
  }
}

pub fn keep(take recording: Recording) {
  highest = @stored.all.map((_, kept) => kept.number).max() else 0
  @stored.set(page.uuid(), Take { number: highest + 1, recording })
}

live unmeasured = @keys.first_where(key => @stored.all.get(key)?.ticks is none)

task measure {
  restart on @unmeasured

  key = @unmeasured else return
  recording = find(key)?.recording else return

  // If no worker can be loaded, the page pauses for a moment instead.
  ticks = await worker.run(() => recording.ticks()) else recording.ticks()
  @stored.change(key, kept => kept.ticks = ticks)
}
