// The deck's remote control. The page gives its orders here, and reads the deck's latest report.
// decks.stet carries them to and fro, once a frame.
import ./speakers
import ./steel/deck { Order, Report, Status }
import ./steel/glimpse { Glimpse }
import ./steel/instrument { Touch }
import ./steel/sheet { Sheet }
import ./takes

pub var glimpse = Glimpse.of(Sheet.battered())
pub var status = Status.free
pub var swaps: u32 = 0

// The orders that the report doesn't reflect yet.
pub var unanswered: List<Order> = []

// How many there have been in all.
pub var orders_given = 0

// The deck has a take that the page hasn't been handed, or may have by now.
pub live has_open_take = @status is :recording(_) or @status.may_begin_take(@unanswered)

pub fn send(touch: Touch) { give_order(:touch(touch)) }

pub fn give_order(take order: Order) {
  speakers.wake()
  @unanswered.push(order)
  @orders_given += 1
}

pub fn receive(take report: Report, orders_answered: Size) {
  @unanswered.remove_range(0, orders_answered)
  @glimpse = take report.glimpse
  @status = report.status
  @swaps = report.swaps
  for recording in take report.closed { takes.keep(recording) }
}
