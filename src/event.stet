// What the collector gets back.

// The most bytes that one Event may hold.
pub type SizeLimit = Int where it >= 1

// Why an Event ends where it does. After size_limit the event has another piece, and after any
// other ending it's complete.
pub type Ending = next_entry | quiet | closed | size_limit

// A log entry, with the lines that continue it, or one piece of an entry that's too large.
pub data Event {
  source: List<u8>,
  // Which of the source's writers it's from. It's empty if the source has no wrapping, and for
  // lines that don't fit the wrapping.
  stream: List<u8>,
  // The pieces of an event share an id, which no other event of the joiner has. The first is 1.
  id: Int,
  // Pieces are numbered from 1. An event that fits the size limit is its own piece 1.
  piece: Int,
  // When the event's first byte arrived.
  arrived: Moment,
  // The time, as written, of the record that held that byte. It's empty if the stream's name is.
  stamp: List<u8>,
  // The lines exactly as they were pushed, with their line endings and without any wrapping.
  bytes: List<u8>,
  ending: Ending,
  // If these lines belong to an entry that a quiet period has already returned, that event's id.
  continues: Int?,
}

// When some bytes arrived, and the time that their record gave, if they were in one.
pub data Dating { arrived: Moment = Moment.epoch(), stamp: List<u8> = [] }

// All that some events hold of one source, end to end.
pub spec fn bytes_from(events: [Event], source: [u8]) -> [u8] {
  last = events.last() else return []
  bytes_from(events[..events.size - 1], source)
    + if last.source == source { last.bytes } else { [] }
}

pub spec fn events_from(events: [Event], source: [u8]) -> [Event] {
  events.filter(event => event.source == source)
}

// All that some events of one source hold of one of its streams, end to end.
pub spec fn text_from(events: [Event], stream: [u8]) -> [u8] {
  last = events.last() else return []
  text_from(events[..events.size - 1], stream) + if last.stream == stream { last.bytes } else { [] }
}

pub proof fn text_adds_up(first: [Event], second: [Event], stream: [u8]) {
  claim text_from(first + second, stream) == text_from(first, stream) + text_from(second, stream)
}

// Events that are all of one stream add to its text what they add to their source's bytes.
pub proof fn added_by_one_stream(
  source: [u8],
  stream: [u8],
  before: [Event],
  after: [Event],
  name: [u8],
) {
  require before.is_prefix_of(after)
  require every at in before.size..after.size {
    after[at].source == source and after[at].stream == stream
  }

  claim bytes_from(before, source).is_prefix_of(bytes_from(after, source))
  claim text_from(after, name)
    == text_from(before, name)
      + if name == stream {
        bytes_from(after, source)[bytes_from(before, source).size..]
      } else {
        []
      }
}

// Whether the events that were added, if any, hold nothing of another source.
pub spec fn only_adds_to(source: [u8], before: [Event], after: [Event]) -> Bool {
  every other: [u8] {
    other == source or bytes_from(after, other) == bytes_from(before, other)
  }
}

// Whether the events that were added all count as one source's, and as no other's.
pub spec fn only_adds_events_to(source: [u8], before: [Event], after: [Event]) -> Bool {
  every name: [u8] {
    events_from(after, name)
      == events_from(before, name) + if name == source { after[before.size..] } else { [] }
  }
}

pub proof fn added_by_one(source: [u8], before: [Event], after: [Event]) {
  require before.is_prefix_of(after)
  require every at in before.size..after.size { after[at].source == source }
  claim only_adds_events_to(source, before, after)
}

// Whether each event fits the limit, and none but a source's last is completed inside a line.
pub spec fn are_well_cut(events: [Event], size_limit: Int) -> Bool {
  every event in events {
    1 <= event.bytes.size <= size_limit
      and (event.bytes.last() == '\n' or event.ending is :size_limit | :closed)
  }
}

// Whether the events that were added are all pieces with another to come.
pub spec fn completes_none(before: [Event], after: [Event]) -> Bool {
  every at in before.size..after.size { after[at].ending is :size_limit }
}

// Whether the events that were added have no ending but this one and those that any line may bring.
pub spec fn only_end_by(ending: Ending, before: [Event], after: [Event]) -> Bool {
  every at in before.size..after.size {
    after[at].ending is :next_entry | :size_limit or after[at].ending == ending
  }
}

// Whether an event was ended by the next entry just after a source's first so many bytes.
pub spec fn has_entry_after(events: [Event], source: [u8], size: Int) -> Bool {
  last = events.last() else return false
  (last.ending is :next_entry and bytes_from(events, source).size == size)
    or has_entry_after(events[..events.size - 1], source, size)
}

pub proof fn keeps_entries(source: [u8], before: [Event], after: [Event]) {
  require before.is_prefix_of(after)
  claim every size: Int {
    if has_entry_after(before, source, size) { has_entry_after(after, source, size) }
  }

  if after.size > before.size { keeps_entries(source, before, after[..after.size - 1]) }
}

// Whether no two events begin with the same id. None has 0, which stands for no event in Go.
pub spec fn have_own_ids(events: [Event]) -> Bool {
  every at, event in events {
    if event.piece == 1 {
      event.id >= 1
        and every other in 0..at { events[other].piece != 1 or events[other].id != event.id }
    }
  }
}
