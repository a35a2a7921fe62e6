// One of a joiner's sources. A plain one is a single stream, and a wrapped one has several.

import ./event {
  Dating, Event, added_by_one, bytes_from, completes_none, only_adds_events_to, only_end_by,
}
import ./history { is_complete, keeps_rules }
import ./outbox { Outbox }
import ./stream { Stream }
import ./wrapped { Wrapped }

pub type Source = plain(Stream) | wrapped(Wrapped)

// Whether it has been pushed any bytes. Only bytes open a plain source.
pub fn Source.has_begun(self) -> Bool {
  match self {
    :plain(_) => true
    :wrapped(wrapped) => wrapped.last_arrived is not none
  }
}

pub spec fn Source.name(self) -> [u8] {
  match self {
    :plain(stream) => stream.source()
    :wrapped(wrapped) => wrapped.streams.source
  }
}

pub spec fn Source.size_limit(self) -> Int {
  match self {
    :plain(stream) => stream.size_limit()
    :wrapped(wrapped) => wrapped.streams.size_limit
  }
}

pub spec fn Source.marker(self) -> [u8] {
  match self {
    :plain(stream) => stream.marker()
    :wrapped(wrapped) => wrapped.streams.marker
  }
}

pub spec fn Source.history(self) -> [Event] {
  match self {
    :plain(stream) => stream.history()
    :wrapped(wrapped) => wrapped.history
  }
}

// Whether a tick has taken every finished line of what was quiet, and nothing else, and has put no
// quiet period off.
pub spec fn Source.has_ticked(self, before: Source, now: Moment, quiet_period: Duration) -> Bool {
  match before {
    :plain(was) => self is :plain(stream)
      and if now - was.last_arrived >= quiet_period {
        not stream.held().has('\n') and stream.last_arrived == was.last_arrived
      } else {
        identical(stream, was)
      }
    :wrapped(was) => self is :wrapped(wrapped)
      and wrapped.goes_on_from(was, [])
      and wrapped.last_arrived == was.last_arrived
      and wrapped.streams.has_ticked(was.streams, now, quiet_period)
  }
}

pub spec fn Source.is_ready(self, outbox: Outbox) -> Bool {
  opaque
  match self {
    :plain(stream) => stream.is_ready(outbox)
    :wrapped(wrapped) => wrapped.is_ready(outbox)
  }
}

// Whether it has taken the bytes, and the events that it added to the outbox are in its history.
pub spec fn Source.moves_on(
  self,
  before: Source,
  old_outbox: Outbox,
  added: [u8],
  outbox: Outbox,
) -> Bool {
  @name() == before.name()
    and @size_limit() == before.size_limit()
    and @marker() == before.marker()
    and outbox.follows(old_outbox, @name(), @size_limit())
    and @history() == before.history() + outbox.events[old_outbox.events.size..]
    and match before {
      :plain(was) => self is :plain(stream)
        and bytes_from(outbox.events, @name()) + stream.held()
          == bytes_from(old_outbox.events, @name()) + was.held() + added
      :wrapped(was) => self is :wrapped(wrapped) and wrapped.goes_on_from(was, added)
    }
}

// Whether the events that a close returns leave it with a whole history. A plain source's keeps the
// rules, and its last event has all its pieces. A wrapped one's has all of each stream's text.
pub spec fn Source.is_finished_by(self, events: [Event]) -> Bool {
  opaque
  match self {
    :plain(stream) => keeps_rules(stream.history() + events, stream.size_limit())
      and is_complete(stream.history() + events)
    :wrapped(wrapped) => wrapped.is_finished_by(events)
  }
}

// What one source adds to the outbox leaves another ready.
pub proof fn stays_ready(
  other: Source,
  name: [u8],
  size_limit: Int,
  before: Outbox,
  after: Outbox,
) {
  require other.name() != name
    and other.is_ready(before)
    and after.follows(before, name, size_limit)

  about other.is_ready(before), after.follows(before, name, size_limit)
  claim other.is_ready(after)
}

// So does the end of a call.
pub proof fn stays_ready_between_calls(source: Source, before: Outbox, after: Outbox) {
  require source.is_ready(before) and after.has_ids_of(before)

  about source.is_ready(before), after.has_ids_of(before)
  claim source.is_ready(after)
}

pub fn Source.push(
  edit self,
  bytes: [u8],
  arrived: Moment,
  quiet_period: Duration,
  edit outbox: Outbox,
) {
  proved require @is_ready(outbox)
  claim @moves_on(old self, old outbox, bytes, outbox) and @is_ready(outbox) and @has_begun()
  claim if self is :plain(after) { after.last_arrived == arrived }
  claim if old self is :plain(before)
      and (arrived - before.last_arrived < quiet_period or before.held().is_empty()) {
    only_end_by(:next_entry, old outbox.events, outbox.events)
  }

  claim if old self is :plain(before)
      and arrived - before.last_arrived < quiet_period
      and before.ends_cause(bytes) {
    self is :plain(after)
      and after.waiting_lines() == 0
      and completes_none(old outbox.events, outbox.events)
  }

  claim if old self is :plain(before) and before.ends_marker_line(bytes) {
    self is :plain(after) and after.has_heeded_marker(before, bytes)
  }

  // This makes the events the same whether or not the collector called tick during a pause.
  @tick(arrived, quiet_period, edit outbox)
  match edit self {
    :plain(stream) => stream.push(bytes, Dating { arrived }, edit outbox)
    :wrapped(wrapped) => wrapped.push(bytes, arrived, edit outbox)
  }
}

pub fn Source.tick(edit self, now: Moment, quiet_period: Duration, edit outbox: Outbox) {
  proved require @is_ready(outbox)
  claim @moves_on(old self, old outbox, [], outbox) and @is_ready(outbox)
  claim @has_ticked(old self, now, quiet_period)
  claim if old self is :plain(before) {
    self is :plain(after) and after.has_line_of(before) and after.has_marker_as_strict_as(before)
  }

  claim if old self is :plain(before)
      and (now - before.last_arrived < quiet_period or before.held().is_empty()) {
    outbox.events == old outbox.events
  }

  claim only_adds_events_to(@name(), old outbox.events, outbox.events) by {
    added_by_one(@name(), old outbox.events, outbox.events)
  }

  match edit self {
    :plain(stream) => stream.tick(now, quiet_period, edit outbox)
    :wrapped(wrapped) => wrapped.tick(now, quiet_period, edit outbox)
  }
}

pub fn Source.close(edit self, edit outbox: Outbox) {
  proved require @is_ready(outbox)
  claim @moves_on(old self, old outbox, [], outbox)
  claim (old self).is_finished_by(outbox.events[old outbox.events.size..])
  claim if self is :plain(stream) { stream.held().is_empty() }
  claim only_adds_events_to(@name(), old outbox.events, outbox.events) by {
    added_by_one(@name(), old outbox.events, outbox.events)
  }

  match edit self {
    :plain(stream) => stream.close(edit outbox)
    :wrapped(wrapped) => wrapped.close(edit outbox)
  }
}
