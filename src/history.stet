// The rules for a history, which is the events that a source has had since it was opened. Only
// claims use these, and they look at nothing but what a collector receives.

import ./event { Event }
import ./line { begins_with_cause }

// Whether the last event has a piece still to come.
pub spec fn is_unfinished(history: [Event]) -> Bool {
  history.last() is some(last) and last.ending is :size_limit
}

// The pieces so far of an event that's unfinished, end to end.
pub spec fn unfinished_bytes(history: [Event]) -> [u8] {
  if history.last() is some(last) and last.ending is :size_limit {
    unfinished_bytes(history[..history.size - 1]) + last.bytes
  } else {
    []
  }
}

pub spec fn is_open(history: [Event]) -> Bool {
  every event in history { event.ending is not :closed }
}

// Whether the last event has all its pieces, and no other was ended by the close.
pub spec fn is_complete(history: [Event]) -> Bool {
  not is_unfinished(history) and is_open(history[..max(history.size - 1, 0)])
}

pub spec fn keeps_rules(history: [Event], size_limit: Int) -> Bool {
  last = history.last() else return true
  earlier = history[..history.size - 1]
  keeps_rules(earlier, size_limit) and can_follow(earlier, last, size_limit)
}

pub spec fn can_follow(earlier: [Event], event: Event, size_limit: Int) -> Bool {
  if event.ending is not :size_limit and strands_cause(earlier, event) { return false }
  if earlier.last() is some(before) and before.ending is :size_limit {
    is_next_piece(before, event, size_limit)
  } else {
    event.piece == 1 and may_continue(earlier, event.continues)
  }
}

// Whether the event that ends with this piece has a cause for its first line, and yet is neither
// the source's first event nor said to continue the entry before it.
spec fn strands_cause(earlier: [Event], last_piece: Event) -> Bool {
  begins_with_cause(unfinished_bytes(earlier) + last_piece.bytes)
    and last_piece.piece != earlier.size + 1
    and last_piece.continues is none
}

// An event can only continue the entry that a quiet period has just cut short.
pub spec fn may_continue(earlier: [Event], continues: Int?) -> Bool {
  id = continues else return true
  earlier.last() is some(last) and last.ending is :quiet and id == (last.continues else last.id)
}

// Pieces are numbered 1, 2, 3, agree on all else, and are only cut where they have to be.
spec fn is_next_piece(before: Event, event: Event, size_limit: Int) -> Bool {
  event.id == before.id
    and event.piece == before.piece + 1
    and event.arrived == before.arrived
    and event.stamp == before.stamp
    and event.continues == before.continues
    and is_needed_cut(before.bytes, event.bytes, size_limit)
    // So an event that fits is never cut.
    and (event.ending is :size_limit or before.bytes.size + event.bytes.size > size_limit)
}

// Whether a piece has every line that there was room for, and no part of a line after those. So a
// line that fits is never cut.
pub spec fn is_needed_cut(piece: [u8], next: [u8], size_limit: Int) -> Bool {
  (piece.last() == '\n' or not piece.has('\n'))
    and every at, byte in next { byte != '\n' or piece.size + at >= size_limit }
}
