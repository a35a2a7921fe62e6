// The rules for a history, which is the events that a source has had since it was opened. Only
// claims use these, and they look at nothing but what a collector receives.

import ./event { Event }

// Whether the last event has a piece still to come.
pub spec fn is_unfinished(history: [Event]) -> Bool {
  history.last() is some(last) and last.ending is :size_limit
}

// Whether pieces are numbered 1, 2, 3, agree on all else, and are only cut where they have to be.
pub spec fn are_well_pieced(history: [Event], size_limit: Int) -> Bool {
  opaque
  every at, event in history {
    if at > 0 and history[at - 1].ending is :size_limit {
      is_next_piece(history[at - 1], event, size_limit)
    } else {
      event.piece == 1
    }
  }
}

pub spec fn is_next_piece(before: Event, event: Event, size_limit: Int) -> Bool {
  event.id == before.id
    and event.piece == before.piece + 1
    and event.arrived == before.arrived
    and event.continues == before.continues
    and is_needed_cut(before.bytes, event.bytes, size_limit)
    // So an event that fits is never cut.
    and (event.ending is :size_limit or before.bytes.size + event.bytes.size > size_limit)
}

// Whether a piece has every line that there was room for, and no part of a line after those. So a
// line that fits is never cut.
pub spec fn is_needed_cut(piece: [u8], next: [u8], size_limit: Int) -> Bool {
  (piece.last() == '\n' or not piece.has('\n'))
    and every at, byte in next { byte != '\n' or piece.size + at >= size_limit }
}
