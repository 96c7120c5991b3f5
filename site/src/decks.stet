// Keeps a deck going: on the audio thread, or on the page while there's no sound. In each frame it
// gets the remote's orders, and gives a report back. audio.stet says which of the two is played.
import browser
import sound
import worker { Kept }
import ./frame_clock { FrameClock }
import ./remote
import ./speakers
import ./steel/deck { Deck }
import ./steel/sheet { Sheet }

var silent_deck = Deck(Sheet.battered())

pub fn play_silently() -> never {
  var clock = FrameClock()
  loop {
    ticks = await clock.next_frame()
    remote.receive(@silent_deck.next_frame(remote.unanswered, ticks), remote.unanswered.size)
  }
}

// Puts a deck on the audio thread. It's none if that thread's script can't be loaded.
pub fn load(context: AudioContext) -> Kept<Deck>? {
  (node, deck) = try await sound.keep(context, () => Deck(Sheet.battered()), Deck.fill, channels: 2)
  node.connect(context.destination)
  deck
}

// The audio thread carries on from where the silent deck has got to.
pub fn hand_over_to(edit deck: Kept<Deck>) {
  @silent_deck.fade_in()
  so_far = @silent_deck
  await deck.run((edit it) => it = copy so_far)
}

pub fn play_aloud(context: AudioContext, edit deck: Kept<Deck>) -> never {
  var clock = FrameClock(), is_untouched = true
  loop {
    ticks = await clock.next_frame()
    orders = remote.unanswered

    // Speakers can be slow to wake, and the start of the first touch or a take would go unheard.
    if orders.any(order => is_untouched or order is :record | :play(_)) {
      await speakers.let_start(context)
      is_untouched = false
    }

    unheard_ticks = if context.state == :running { 0 } else { ticks }
    remote.receive(await deck.run((edit it) => it.next_frame(orders, unheard_ticks)), orders.size)
  }
}
