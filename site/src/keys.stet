import ./hold { Arrow }
import ./playing

fn arrow_of(event: KeyEvent) -> Arrow? { Arrow.all.first_where(arrow => arrow.key == event.key) }

pub fn key_down(event: KeyEvent) {
  // With these held, an arrow is the browser's.
  if event.alt or event.ctrl or event.meta { return }
  arrow = arrow_of(event) else return
  event.prevent_default()
  playing.press(arrow)
}

pub fn key_up(event: KeyEvent) {
  if arrow_of(event) is some(arrow) { playing.release(arrow) }
}
