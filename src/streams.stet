// Keeps the writers of one wrapped source apart, by joining each stream as a source of its own.

import ./event { Dating, SizeLimit }
import ./outbox { Outbox }
import ./source { Source }

const max_open = 256

pub type Streams {
  source: List<u8>,
  size_limit: SizeLimit,
  // In the order of their latest text in the log. The boxes make that cheap to keep.
  open: List<Box<Source>> = [],
}
  claim @open.size <= 256

pub fn Streams.new(source: [u8], size_limit: SizeLimit) -> Streams {
  Streams { source, size_limit }
}

// Takes the next text of a stream. It doesn't look for a pause, so call tick first.
pub fn Streams.push(edit self, name: [u8], text: [u8], dating: Dating, edit outbox: Outbox) {
  if text.is_empty() { return }

  var stream = @take_out(name, edit outbox)
  stream.push(text, dating, edit outbox)
  @open.push(stream)
}

// Removes a stream from the list, or makes room for a new one.
fn Streams.take_out(edit self, name: [u8], edit outbox: Outbox) -> Box<Source> {
  if @open.find_last_where(stream => stream.stream() == name) is some(at) {
    return @open.remove(at)
  }

  if @open.size == max_open {
    var earliest = @open.remove(0)
    earliest.close(edit outbox)
  }

  Box.of(Source.new(@source, name, @size_limit))
}

pub fn Streams.tick(edit self, now: Moment, quiet_period: Duration, edit outbox: Outbox) {
  for edit stream in @open { stream.tick(now, quiet_period, edit outbox) }
}

pub fn Streams.close(edit self, edit outbox: Outbox) {
  for edit stream in @open { stream.close(edit outbox) }
  @open.clear()
}
