// What a list remembers of its offers after the issue, in order to print them.
import ./comparison { Counts }

pub data Offer {
  counts: Counts,
  total: Int,         // how many moves stood just after it
  moved: List<Size>,  // the teachers that it gave a move
}

pub data History { offers: List<Offer> = [] }
