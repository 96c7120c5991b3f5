// The takes, which are kept in the browser, and what can be done with them.
import json { Json }
import page
import router
import storage
import worker
import widgets/dialog
import ./remote
import ./steel/recording { Recording }
import ./steel/wav { wav_of }

const max_takes = 8

// A take is stored as soon as it's closed. Its length is worked out a moment later.
data Take is Json { number: Int, recording: Recording, ticks: Int? = none }

// What the list shows of a take.
pub data Label { key id: Text, number: Int, ticks: Int? }

pub fn Label.name(self) -> Text { "Take {@number}" }

// The ids are random, so that two tabs can't overwrite each other's takes.
live stored = storage.records<Take>("takes", shows_notice: false)

pub live labels = @stored.all
  .map((id, kept) => Label { id, number: kept.number, ticks: kept.ticks })
  .sorted_by(label => label.number)

pub live is_full = @labels.size >= max_takes
pub live could_not_store = @stored.has_failed

fn recording_of(id: Str) -> Recording? { @stored.all.get(id)?.recording }

// Until the list has been read, there's no telling whether it has room.
pub live can_record = not @stored.is_loading and not @is_full

pub fn record_or_stop() {
  if remote.status.is_recording() {
    remote.give_order(:stop)
  } else if @can_record {
    remote.give_order(:record)
  }
}

pub fn keep(take recording: Recording) {
  highest = @stored.all.map((_, kept) => kept.number).max() else 0
  @stored.set(page.uuid(), Take { number: highest + 1, recording })
}

task ask_before_losing_a_take {
  run while remote.has_open_take or not @stored.is_saved

  await router.ask_before_leaving("Leave without keeping this take?")
}

live unmeasured = @labels.first_where(label => label.ticks is none)

task measure {
  restart on @unmeasured

  label = @unmeasured else return
  recording = recording_of(label.id) else return

  // If no worker can be loaded, the page pauses for a moment instead.
  store_length(label.id, await worker.run(() => recording.ticks()) else recording.ticks())
}

// The list doesn't show the length until this is over, since a reload would still be questioned.
pub action store_length(id: Text, ticks: Int) {
  skip if running for id

  @stored.change(id, kept => kept.ticks = ticks)
  await until @stored.is_saved or @stored.has_failed
}

var last_played: Label? = none
pub live playing: Label? = if remote.status is :playing(_) { @last_played } else { none }
pub live can_play = not remote.status.is_recording()

pub fn play(label: Label) {
  remote.give_order(:play(recording_of(label.id) else return))
  @last_played = label
}

pub live can_use_dents = remote.status is :free

pub fn use_dents(label: Label) {
  remote.give_order(:use_dents(recording_of(label.id)?.dents else return))
}

pub var could_not_save = false

// A worker makes the file, so that the sheet stays playable.
pub action save(id: Text, number: Int) {
  skip if running for id

  recording = recording_of(id) else return
  made = await worker.run(() => wav_of(recording.sound()))
  @could_not_save = made is none
  if made is some(bytes) {
    Files.download(Files.from_bytes("steel-sheet-take-{number}.wav", "audio/wav", bytes))
  }
}

pub action ask_to_delete(label: Label) {
  skip if running

  if await dialog.confirm(
    "Delete {label.name()}?",
    detail: "This can’t be undone.",
    accept: "Delete",
    is_destructive: true,
  ) {
    if @playing?.id == label.id { remote.give_order(:stop) }
    @stored.remove(label.id)
  }
}
