// Keeps the writers of one wrapped source apart, by joining each stream on its own.

import ./event { Dating, SizeLimit, text_from }
import ./marker { Marker }
import ./outbox { Outbox }
import ./stream { Stream }

const max_open = 256

pub type Streams {
  pub readonly source: List<u8>,
  pub readonly size_limit: SizeLimit,
  pub readonly marker: Marker,
  // In the order of their latest text in the log. The boxes make that cheap to keep.
  pub readonly open: List<Box<Stream>> = [],
}
  claim @open.size <= 256
  claim every stream in @open {
    stream.source() == @source and stream.size_limit() == @size_limit and stream.marker() == @marker
  }
  claim every at, stream in @open {
    every other in 0..at { @open[other].name() != stream.name() }
  }

// The text of a stream that has been pushed and not yet returned.
pub spec fn Streams.held(self, name: [u8]) -> [u8] {
  if @open.find_where(stream => stream.name() == name) is some(at) { @open[at].held() } else { [] }
}

pub spec fn Streams.is_ready(self, outbox: Outbox) -> Bool {
  every stream in @open { stream.is_ready(outbox) }
}

// Whether each stream's text, with what was added to one of them, is now in the outbox or still
// held, in order.
pub spec fn Streams.moves_on(
  self,
  before: Streams,
  old_outbox: Outbox,
  name: [u8],
  added: [u8],
  outbox: Outbox,
) -> Bool {
  @source == before.source
    and @size_limit == before.size_limit
    and @marker == before.marker
    and @is_ready(outbox)
    and outbox.follows(old_outbox, @source, @size_limit)
    and every each: [u8] {
      text_from(outbox.events, each) + @held(each)
        == text_from(old_outbox.events, each)
          + before.held(each)
          + if each == name { added } else { [] }
    }
}

// Whether each quiet stream has no finished line left, and every other is as it was.
pub spec fn Streams.has_ticked(self, before: Streams, now: Moment, quiet_period: Duration) -> Bool {
  @open.size == before.open.size and every at, stream in before.open {
    if now - stream.last_arrived >= quiet_period {
      not @open[at].held().has('\n')
        and @open[at].name() == stream.name()
        and @open[at].last_arrived == stream.last_arrived
    } else {
      identical(@open[at], stream)
    }
  }
}

pub fn Streams.new(source: [u8], size_limit: SizeLimit, marker: Marker) -> Streams {
  Streams { source, size_limit, marker }
}

// Takes the next text of a stream. It doesn't look for a pause, so call tick first.
pub fn Streams.push(edit self, name: [u8], text: [u8], dating: Dating, edit outbox: Outbox) {
  proved require @is_ready(outbox)
  claim @moves_on(old self, old outbox, name, text, outbox)

  if text.is_empty() { return }

  var stream = @take_out(name, dating.arrived, edit outbox)
  stream.push(text, dating, edit outbox)
  @open.push(stream)
}

// Removes a stream from the list, or makes room for a new one.
fn Streams.take_out(edit self, name: [u8], now: Moment, edit outbox: Outbox) -> Box<Stream> {
  proved require @is_ready(outbox)
  claim @source == old @source and @size_limit == old @size_limit and @open.size < 256
  claim result.source() == @source and result.size_limit() == @size_limit and result.name() == name
  claim @marker == old @marker and result.marker() == @marker
  claim every stream in @open { stream.name() != name }
  claim @is_ready(outbox)
    and result.is_ready(outbox)
    and outbox.follows(old outbox, @source, @size_limit)
  claim every each: [u8] {
    text_from(outbox.events, each) + (if each == name { result.held() } else { @held(each) })
      == text_from(old outbox.events, each) + (old self).held(each)
  }

  if @open.find_last_where(stream => stream.name() == name) is some(at) { return @open.remove(at) }

  if @open.size == max_open {
    var earliest = @open.remove(0)
    earliest.close(edit outbox)
  }

  Box.of(Stream.new(@source, name, @size_limit, @marker, now))
}

pub fn Streams.tick(edit self, now: Moment, quiet_period: Duration, edit outbox: Outbox) {
  proved require @is_ready(outbox)
  claim @moves_on(old self, old outbox, [], [], outbox)
  claim @has_ticked(old self, now, quiet_period)

  for edit stream in @open {
    invariant @open.size == old @open.size
      and @is_ready(outbox)
      and outbox.follows(old outbox, @source, @size_limit)

    stream.tick(now, quiet_period, edit outbox)
  }
}

pub fn Streams.close(edit self, edit outbox: Outbox) {
  proved require @is_ready(outbox)
  claim @moves_on(old self, old outbox, [], [], outbox) and @open.is_empty()

  for at, edit stream in @open {
    invariant every index, before in old @open {
      if index < at {
        text_from(outbox.events, before.name())
          == text_from(old outbox.events, before.name()) + before.held()
      } else {
        identical(@open[index], before)
          and before.is_ready(outbox)
          and text_from(outbox.events, before.name()) == text_from(old outbox.events, before.name())
      }
    }

    invariant every name: [u8] {
      (old @open).any(each => each.name() == name)
        or text_from(outbox.events, name) == text_from(old outbox.events, name)
    }

    stream.close(edit outbox)
  }

  @open.clear()
}
