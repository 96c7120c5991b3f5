// How long the sheet is let ring, as if it had felt taped to it, were held, or were hung up.
import json { Json }

pub table Ring | title: Str {
  short        | "Short"
  normal       | "Normal"
  long         | "Long"
}

pub Ring is Json

pub fn Ring.next(self) -> Ring {
  match self {
    :short => :normal
    :normal => :long
    :long => :short
  }
}
