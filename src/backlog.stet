// The lines that wait until it's known whether they're more of an error's message.

import ./draft { Draft }
import ./event {
  Dating, Event, are_well_cut, bytes_from, completes_none, has_entry_after, keeps_entries,
  only_adds_to, only_end_by,
}
import ./line { begins_with_cause, is_settled, stays_settled }
import ./outbox { Outbox }

// A line, and whether it starts an entry if it turns out to be no part of the message.
data Waiting { bytes: List<u8>, dating: Dating, starts: Bool }

pub type Backlog { lines: List<Waiting> = [] }
  claim every line in @lines {
    not line.bytes.is_empty() and not begins_with_cause(line.bytes)
  }
  claim every at in 0..@lines.size - 1 { @lines[at].bytes.last() == '\n' }

spec fn bytes_of(lines: [Waiting]) -> [u8] {
  last = lines.last() else return []
  bytes_of(lines[..lines.size - 1]) + last.bytes
}

pub spec fn Backlog.bytes(self) -> [u8] { bytes_of(@lines) }

pub spec fn Backlog.line_count(self) -> Int { @lines.size }

pub spec fn Backlog.is_empty(self) -> Bool { @lines.is_empty() }

// Whether a line that's unfinished, if there's one, is too long for one piece.
pub spec fn Backlog.is_whole_or_over(self, size_limit: Int) -> Bool {
  line = @lines.last() else return true
  line.bytes.last() == '\n' or (not line.bytes.has('\n') and line.bytes.size > size_limit)
}

// Whether enough of each line has come to tell that it's no cause.
pub spec fn Backlog.is_settled(self) -> Bool {
  every line in @lines { is_settled(line.bytes) }
}

// Whether these bytes are the last line, and start an entry unless they turn out to be a message.
pub spec fn Backlog.ends_with_start(self, bytes: [u8]) -> Bool {
  @lines.last() is some(line) and line.bytes == bytes and line.starts
}

// Whether each line that would start an entry has begun an event, if they came after this draft.
pub spec fn Backlog.has_parted(self, draft: Draft, before: [Event], after: [Event]) -> Bool {
  have_parted(@lines, draft, before, after)
}

spec fn have_parted(lines: [Waiting], draft: Draft, before: [Event], after: [Event]) -> Bool {
  line = lines.last() else return true
  earlier = lines[..lines.size - 1]
  ahead = draft.bytes.size + bytes_of(earlier).size
  have_parted(earlier, draft, before, after)
    and if line.starts and ahead > 0 {
      has_entry_after(after, draft.source, bytes_from(before, draft.source).size + ahead)
    }
}

proof fn stay_parted(
  lines: [Waiting],
  draft: Draft,
  before: [Event],
  events: [Event],
  after: [Event],
) {
  require events.is_prefix_of(after)
  claim if have_parted(lines, draft, before, events) { have_parted(lines, draft, before, after) }

  // Later events take away no entry that earlier ones began.
  keeps_entries(draft.source, events, after)
  if not lines.is_empty() {
    stay_parted(lines[..lines.size - 1], draft, before, events, after)
  }
}

pub fn Backlog.new() -> Backlog { Backlog {} }

pub fn Backlog.ends_mid_line(self) -> Bool {
  @lines.last() is some(line) and line.bytes.last() != '\n'
}

// Takes a line, or the next part of an unfinished one.
pub fn Backlog.add(edit self, bytes: [u8], dating: Dating, starts: Bool) {
  proved require not bytes.is_empty()
  proved require @is_settled() and (@ends_mid_line() or not begins_with_cause(bytes))
  claim @bytes() == (old self).bytes() + bytes
  claim @line_count() == (old self).line_count() + if (old self).ends_mid_line() { 0 } else { 1 }
  claim if is_settled(bytes) or (old self).ends_mid_line() { @is_settled() }
  claim if starts and not (old self).ends_mid_line() { @ends_with_start(bytes) }

  if @ends_mid_line() {
    proof stays_settled(@lines[@lines.size - 1].bytes, bytes)
    @lines[@lines.size - 1].bytes.extend(bytes)
  } else {
    @lines.push(Waiting { bytes, dating, starts })
  }
}

// Moves the lines on, either as more of the open event or as the entries that they'd otherwise be.
pub fn Backlog.release(edit self, is_message: Bool, edit draft: Draft, edit outbox: Outbox) {
  proved require draft.has_id(outbox)
  proved require @is_empty() or (draft.can_go_on() and not draft.ends_mid_line())
  claim @is_empty()
  claim draft.source == old draft.source and draft.size_limit == old draft.size_limit
  claim draft.records(old draft, old outbox, outbox)
  claim only_end_by(:next_entry, old outbox.events, outbox.events)
  claim only_adds_to(draft.source, old outbox.events, outbox.events)
  claim bytes_from(outbox.events, draft.source) + draft.bytes
    == bytes_from(old outbox.events, draft.source) + old draft.bytes + (old self).bytes()
  claim if are_well_cut(old outbox.events, draft.size_limit) {
    are_well_cut(outbox.events, draft.size_limit)
  }

  claim if (old self).is_empty() {
    identical(draft, old draft)
  } else {
    draft.ends_mid_line() == (old self).ends_mid_line()
  }

  claim if (old self).ends_mid_line() and (old self).is_whole_or_over(draft.size_limit) {
    not draft.bytes.has('\n')
  }

  claim if (old self).is_settled() and (old draft).can_go_on() { draft.can_go_on() }

  // Lines that are no message start their entries after all.
  claim is_message or (old self).has_parted(old draft, old outbox.events, outbox.events)

  // A message stays in the event that's open.
  claim if is_message {
    draft.whole_event() == (old draft).whole_event() + (old self).bytes()
  }

  claim if is_message { completes_none(old outbox.events, outbox.events) }
  claim if is_message and not (old draft.bytes).is_empty() {
    draft.id == old draft.id and not draft.bytes.is_empty()
  }

  claim if is_message and (old draft).entry_id() is not none {
    draft.entry_id() == (old draft).entry_id()
  }

  if @lines.is_empty() { return }

  lines = replace(edit @lines, [])
  for at, line in lines {
    invariant is_message or have_parted(lines[..at], old draft, old outbox.events, outbox.events)

    // So after the first line, there's always an event for the next one to end.
    invariant at == 0 or not draft.bytes.is_empty()

    spec events = outbox.events
    if line.starts and not is_message { draft.finish(:next_entry, edit outbox) }

    // An event that this ended has all that came before the line.
    prove bytes_from(outbox.events, draft.source).size + draft.bytes.size
      == bytes_from(old outbox.events, draft.source).size
        + (old draft.bytes).size
        + bytes_of(lines[..at]).size
    prove if line.starts
        and not is_message
        and (old draft.bytes).size + bytes_of(lines[..at]).size > 0 {
      has_entry_after(outbox.events, draft.source, bytes_from(outbox.events, draft.source).size)
    }

    // The earlier lines still begin their events, after that one and after this line's pieces.
    proof stay_parted(lines[..at], old draft, old outbox.events, events, outbox.events)

    spec finished = outbox.events
    draft.add(line.bytes, line.dating, edit outbox)
    proof stay_parted(lines[..at + 1], old draft, old outbox.events, finished, outbox.events)
  }
}
