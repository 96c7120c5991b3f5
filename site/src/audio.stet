// Whether the sheet is heard or only seen, and trying again for a sound that couldn't be loaded.
import browser
import worker { Kept }
import ./decks
import ./remote
import ./speakers
import ./steel/deck { Deck }

pub type State =
  // Orders wait for the first try, which begins as the speakers are woken.
  | starting
  | aloud

  // A try failed, so the silent deck plays until another has worked.
  | not_loaded

  // Orders wait for another try, so that the touch that brings the sound can be heard whole.
  | retrying

  // The silent deck plays for good.
  | no_web_audio

pub var state = State.starting

// Without this, a drag would try again at every frame.
const pause_between_tries = 500ms

// After this long, the silent deck goes ahead while the try goes on.
const longest_wait_for_retry = 500ms

// A take has to sound the same all through, so the sound waits for it to end.
live is_in_take = remote.status is :recording(_) | :playing(_)

task play_aloud {
  var (context, deck) = await keep_trying() else {
    @state = :no_web_audio
    return
  }

  if @state == :starting {
    @state = :aloud
  } else {
    await until not @is_in_take
    @state = :aloud
    await decks.hand_over_to(edit deck)
  }

  await decks.play_aloud(context, edit deck)
}

task play_silently {
  run while @state is :not_loaded | :no_web_audio

  await decks.play_silently()
}

// Tries again after each new order, until a deck is loaded. It's none if the browser can't make the
// sound at all.
fn keep_trying() -> (AudioContext, Kept<Deck>)? {
  loop {
    context = try await speakers.context_once_woken()
    orders_before = remote.orders_given
    if await decks.load(context) is some(deck) { return (context, deck) }
    @state = :not_loaded

    await sleep(pause_between_tries)
    await until remote.orders_given > orders_before and not @is_in_take
    if remote.glimpse.is_silent() { @state = :retrying }

    // A context remembers that a script failed, and never asks for it again.
    speakers.reopen()
  }
}

task stop_waiting_for_retry {
  run while @state == :retrying

  await sleep(longest_wait_for_retry)
  @state = :not_loaded
}
