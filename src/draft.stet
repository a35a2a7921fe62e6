// The event that a stream is building, which is cut into pieces if it grows too large.

import ./event {
  Dating, Ending, Event, SizeLimit, are_well_cut, bytes_from, completes_none, only_adds_to,
  only_end_by,
}
import ./history {
  can_follow, is_needed_cut, is_unfinished, keeps_rules, may_continue, unfinished_bytes,
}
import ./line { begins_with_cause, is_settled, stays_settled }
import ./outbox { Outbox }

pub type Draft {
  pub readonly source: List<u8>,
  pub readonly stream: List<u8>,
  pub readonly size_limit: SizeLimit,
  pub readonly id: Int = 0,
  piece: Int = 1,
  dating: Dating = Dating {},
  // The id of the current entry's first event, once a pause has returned that.
  continues: Int? = none,
  // What hasn't been returned yet. It's empty only between events.
  pub readonly bytes: List<u8> = [],
  // What has been returned. Only proofs keep it.
  pub readonly history: ProofOnly<List<Event>> = proof_only([]),
}
  claim @bytes.size <= @size_limit and @piece >= 1
  claim keeps_rules(@history, @size_limit)

  // The event would keep the rules if it ended now.
  claim if @bytes.is_empty() {
    not is_unfinished(@history) and may_continue(@history, @continues)
  } else {
    can_follow(@history, last_piece(@id, @piece, @dating, @bytes, @continues), @size_limit)
  }

// The rules for a history don't look at the source or the stream.
spec fn last_piece(id: Int, piece: Int, dating: Dating, bytes: [u8], continues: Int?) -> Event {
  Dating { arrived, stamp } = dating
  Event { source: [], stream: [], id, piece, arrived, stamp, bytes, ending: :closed, continues }
}

// The id of the current entry's first event. An entry has more only if it goes on after a pause.
pub spec fn Draft.entry_id(self) -> Int? {
  if @bytes.is_empty() { @continues } else { @continues else @id }
}

// The open event, with any pieces of it that have been returned.
pub spec fn Draft.whole_event(self) -> [u8] { unfinished_bytes(@history) + @bytes }

// Whether the open event is just these bytes, and continues no other.
pub spec fn Draft.is_new_entry(self, bytes: [u8]) -> Bool {
  @whole_event() == bytes and @continues is none
}

// Whether a cause could be added now, and would be in the same entry as the line before it.
pub spec fn Draft.can_go_on(self) -> Bool {
  if @bytes.is_empty() {
    @continues is not none or @history.is_empty()
  } else {
    is_settled(@whole_event())
  }
}

// Whether the event's id is kept for it, if its first piece is still to come.
pub spec fn Draft.has_id(self, outbox: Outbox) -> Bool {
  @bytes.is_empty() or @piece > 1 or outbox.is_reserved(@id, @source, @stream)
}

// Whether the events that were added to the outbox are just those that were added to the history,
// and every stream still has its id.
pub spec fn Draft.records(self, before: Draft, old_outbox: Outbox, outbox: Outbox) -> Bool {
  @has_id(outbox)
    and @stream == before.stream
    and outbox.keeps_others(old_outbox, @source, @stream)
    and old_outbox.events.is_prefix_of(outbox.events)
    and @history == before.history + outbox.events[old_outbox.events.size..]
    and every at in old_outbox.events.size..outbox.events.size {
      outbox.events[at].source == @source and outbox.events[at].stream == @stream
    }
}

pub fn Draft.new(source: [u8], stream: [u8], size_limit: SizeLimit) -> Draft {
  Draft { source, stream, size_limit }
}

pub fn Draft.ends_mid_line(self) -> Bool { @bytes.last() is some(last) and last != '\n' }

// Adds to the event, or begins one if there's none. A piece is only returned once more bytes
// follow it, so an event's last piece is never empty.
pub fn Draft.add(edit self, bytes: [u8], dating: Dating, edit outbox: Outbox) {
  proved require not bytes.is_empty() and @has_id(outbox)
  proved require @can_go_on() or (@bytes.is_empty() and not begins_with_cause(bytes))
  claim @source == old @source and only_adds_to(@source, old outbox.events, outbox.events)
  claim bytes_from(outbox.events, @source) + @bytes
    == bytes_from(old outbox.events, @source) + old @bytes + bytes
  claim @size_limit == old @size_limit and @records(old self, old outbox, outbox)
  claim if are_well_cut(old outbox.events, @size_limit) { are_well_cut(outbox.events, @size_limit) }
  claim completes_none(old outbox.events, outbox.events)
  claim @whole_event() == (old self).whole_event() + bytes
  claim if (old self).is_new_entry([]) { @is_new_entry(bytes) }
  claim if is_settled(bytes) or not (old @bytes).is_empty() { @can_go_on() }
  claim @bytes.last() == bytes.last()
  claim if not (old @bytes).is_empty() { @id == old @id }
  claim if (old self).entry_id() is not none { @entry_id() == (old self).entry_id() }

  // Finished lines are never held behind a part of a line that's over the limit.
  claim if not bytes.has('\n') and (bytes.size > @size_limit or not (old @bytes).has('\n')) {
    not @bytes.has('\n')
  }

  // More bytes can't turn the event's first line into a cause.
  if not @bytes.is_empty() {
    proof stays_settled(@whole_event(), bytes)
  }

  if @bytes.is_empty() {
    @id = outbox.new_id(@source, @stream)
    @piece = 1
    @dating = dating
  }

  var pending = replace(edit @bytes, [])
  pending.extend(bytes)
  var sent = 0
  while pending.size - sent > @size_limit {
    // What's left would keep the rules as the last piece.
    invariant can_follow(
      @history,
      last_piece(@id, @piece, @dating, pending[sent..], @continues),
      @size_limit,
    )

    end = sent + piece_size(pending[sent..sent + @size_limit])
    event = Event {
      source: @source,
      stream: @stream,
      id: @id,
      piece: @piece,
      arrived: @dating.arrived,
      stamp: @dating.stamp,
      bytes: pending[sent..end],
      ending: :size_limit,
      continues: @continues,
    }

    @history = proof_only(@history + [event])
    outbox.add(event)
    @piece += 1
    sent = end
  }

  // A new list gives back the memory that a huge line took.
  @bytes = if sent > 0 { copy pending[sent..] } else { pending }
}

// Returns the event, or its last piece.
pub fn Draft.finish(edit self, ending: Ending, edit outbox: Outbox) {
  proved require ending is not :size_limit and @has_id(outbox)
  proved require ending is :closed or not @ends_mid_line()
  claim @source == old @source and only_adds_to(@source, old outbox.events, outbox.events)
  claim bytes_from(outbox.events, @source) + @bytes
    == bytes_from(old outbox.events, @source) + old @bytes
  claim @size_limit == old @size_limit and @records(old self, old outbox, outbox)
  claim if are_well_cut(old outbox.events, @size_limit) { are_well_cut(outbox.events, @size_limit) }
  claim only_end_by(ending, old outbox.events, outbox.events)
  claim @bytes.is_empty()
  claim if ending is :next_entry { @is_new_entry([]) }
  claim if not (old @bytes).is_empty() {
    outbox.events.last() is some(last) and last.ending == ending
  }

  claim if ending is :quiet and (old self).can_go_on() { @can_go_on() }

  if not @bytes.is_empty() {
    bytes = replace(edit @bytes, [])
    event = Event {
      source: @source,
      stream: @stream,
      id: @id,
      piece: @piece,
      arrived: @dating.arrived,
      stamp: @dating.stamp,
      bytes,
      ending,
      continues: @continues,
    }

    @history = proof_only(@history + [event])
    outbox.add(event)
    @continues = @continues else @id
  }

  if ending is not :quiet { @continues = none }
}

// Chooses how many of the bytes that fit go in a piece. It ends after a line if it can, and
// otherwise after a character.
fn piece_size(fitting: [u8]) -> Int {
  require not fitting.is_empty()
  claim 1 <= result <= fitting.size
  claim is_needed_cut(fitting[..result], fitting[result..], fitting.size)

  if fitting.find_last('\n') is some(newline) { return newline + 1 }
  whole = fitting.trim_partial_char()
  if whole.is_empty() { fitting.size } else { whole.size }
}
