// The event that a source is building, which is cut into pieces if it grows too large.

import ./event { Ending, Event, Outbox, SizeLimit, are_well_cut, bytes_from, only_adds_to }

pub type Draft {
  pub readonly source: List<u8>,
  pub readonly size_limit: SizeLimit,
  pub readonly id: Int = 0,
  piece: Int = 1,
  arrived: Moment = Moment.epoch(),
  // The id of the current entry's first event. An entry has more only if it goes on after a pause.
  pub readonly entry_id: Int? = none,
  // What hasn't been returned yet. It's empty only between events.
  pub readonly bytes: List<u8> = [],
}
  claim @bytes.size <= @size_limit

pub fn Draft.new(source: [u8], size_limit: SizeLimit) -> Draft { Draft { source, size_limit } }

pub fn Draft.ends_mid_line(self) -> Bool { @bytes.last() is some(last) and last != '\n' }

// Adds to the event, or begins one if there's none. A piece is only returned once more bytes
// follow it, so an event's last piece is never empty.
pub fn Draft.add(edit self, bytes: [u8], arrived: Moment, edit outbox: Outbox) {
  proved require not bytes.is_empty()
  claim @source == old @source and only_adds_to(@source, old outbox.events, outbox.events)
  claim bytes_from(outbox.events, @source) + @bytes
    == bytes_from(old outbox.events, @source) + old @bytes + bytes
  claim @size_limit == old @size_limit
  claim if are_well_cut(old outbox.events, @size_limit) { are_well_cut(outbox.events, @size_limit) }
  claim @bytes.last() == bytes.last()

  // Finished lines are never held behind a part of a line that's over the limit.
  claim if not bytes.has('\n') and (bytes.size > @size_limit or not (old @bytes).has('\n')) {
    not @bytes.has('\n')
  }

  if @bytes.is_empty() {
    @id = outbox.new_id()
    if @entry_id is none { @entry_id = @id }
    @piece = 1
    @arrived = arrived
  }

  var pending = replace(edit @bytes, [])
  pending.extend(bytes)
  var sent = 0
  while pending.size - sent > @size_limit {
    end = sent + piece_size(pending[sent..sent + @size_limit])
    outbox.events.push(@event(pending[sent..end], :size_limit))
    @piece += 1
    sent = end
  }

  // A new list gives back the memory that a huge line took.
  @bytes = if sent > 0 { copy pending[sent..] } else { pending }
}

// Returns the event, or its last piece.
pub fn Draft.finish(edit self, ending: Ending, edit outbox: Outbox) {
  proved require ending is :closed or not @ends_mid_line()
  claim @source == old @source and only_adds_to(@source, old outbox.events, outbox.events)
  claim bytes_from(outbox.events, @source) + @bytes
    == bytes_from(old outbox.events, @source) + old @bytes
  claim @size_limit == old @size_limit
  claim if are_well_cut(old outbox.events, @size_limit) { are_well_cut(outbox.events, @size_limit) }
  claim @bytes.is_empty()

  if not @bytes.is_empty() {
    bytes = replace(edit @bytes, [])
    outbox.events.push(@event(bytes, ending))
  }

  if ending is not :quiet { @entry_id = none }
}

fn Draft.event(self, take bytes: List<u8>, ending: Ending) -> Event {
  continues = if @entry_id == @id { none } else { @entry_id }
  Event { source: @source, id: @id, piece: @piece, arrived: @arrived, bytes, ending, continues }
}

// Chooses how many of the bytes that fit go in a piece. It ends after a line if it can, and
// otherwise after a character.
fn piece_size(fitting: [u8]) -> Int {
  require not fitting.is_empty()
  claim 1 <= result <= fitting.size

  if fitting.find_last('\n') is some(newline) { return newline + 1 }
  whole = fitting.trim_partial_char()
  if whole.is_empty() { fitting.size } else { whole.size }
}
