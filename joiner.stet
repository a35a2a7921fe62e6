// Regroups the interleaved lines of many logs into whole events.

// A panic would cost the collector every line that's being held.
must only panic explicitly

import ./src/event { Event, SizeLimit, are_well_cut, bytes_from, events_from, have_own_ids }
import ./src/history { is_open, keeps_rules }
import ./src/marker { Marker, is_marker }
import ./src/outbox { Outbox }
import ./src/source { Source }
import ./src/stream { Stream }
import ./src/wrapped { Wrapped }
import ./src/wrapping { Wrapping }

// How long a source has to push nothing for its event to be complete.
pub type QuietPeriod = Duration where it > 0s

// Why a source can't be given a wrapping.
pub type Refusal = unknown_wrapping | after_bytes

// Why no joiner is made.
pub type BadOption = bad_marker

// Holds the lines of each open source until their event is complete.
pub type Joiner {
  size_limit: SizeLimit,
  quiet_period: QuietPeriod,
  marker: Marker,
  // A name is bytes, since a file's path needn't be UTF-8.
  sources: Map<List<u8>, Source> = Map(),
  outbox: Outbox = Outbox.new(),
}
  claim every name, source in @sources {
    source.name() == name and source.size_limit() == @size_limit
  }

  // Every source and every stream has the joiner's marker.
  claim every _, source in @sources { source.marker() == @marker }

  // These are the rules for pieces, for `continues` and for causes. Each call claims that it adds
  // just what it returns to a history, so they're about what the collector receives.
  claim every _, source in @sources {
    if source is :plain(stream) {
      keeps_rules(stream.history(), @size_limit) and is_open(stream.history())
    }
  }

  // The history of a wrapped source has each stream's text, once and in order, up to what's held.
  claim every _, source in @sources {
    if source is :wrapped(wrapped) { wrapped.has_lost_nothing() }
  }

  // A wrapped source holds an unfinished line, and for each stream what a plain source may.
  claim every _, source in @sources {
    match source {
      :plain(stream) => stream.is_bounded(@size_limit)
      :wrapped(wrapped) => wrapped.partial.size <= 128 * 1024
        and wrapped.streams.open.size <= 256
        and every stream in wrapped.streams.open { stream.is_bounded(@size_limit) }
    }
  }

  claim have_own_ids(@returned())
  claim @outbox.events.is_empty() and every _, source in @sources { source.is_ready(@outbox) }
  claim every method {
    @size_limit == old @size_limit and @quiet_period == old @quiet_period and @marker == old @marker
  }

spec fn Joiner.is_wrapped(self, name: [u8]) -> Bool { @sources.get(name) is some(:wrapped(_)) }

spec fn Joiner.has_begun(self, name: [u8]) -> Bool {
  @sources.get(name) is some(source) and source.has_begun()
}

// The bytes of a plain source that have been pushed and not yet returned.
spec fn Joiner.held(self, name: [u8]) -> [u8] {
  if @sources.get(name) is some(:plain(stream)) { stream.held() } else { [] }
}

spec fn Joiner.is_quiet(self, name: [u8], now: Moment) -> Bool {
  @sources.get(name) is some(:plain(stream)) and now - stream.last_arrived >= @quiet_period
}

// All the events that have been returned, of every source.
spec fn Joiner.returned(self) -> [Event] { @outbox.returned }

// The events that have been returned for a source since it was opened.
spec fn Joiner.history(self, name: [u8]) -> [Event] {
  if @sources.get(name) is some(source) { source.history() } else { [] }
}

// Whether these are the events that closing a source has to return.
spec fn Joiner.is_finished_by(self, name: [u8], events: [Event]) -> Bool {
  if @sources.get(name) is some(source) { source.is_finished_by(events) } else { events.is_empty() }
}

// Whether every source but one is as it was, and has nothing among the events.
spec fn Joiner.leaves_others_alone(self, before: Joiner, name: [u8], events: [Event]) -> Bool {
  every other: [u8] {
    other == name
      or (bytes_from(events, other).is_empty()
        and identical(@sources.get(other), before.sources.get(other)))
  }
}

// A line that begins with the marker starts an entry, unless it's a cause, a Go panic's signal or
// text of an error's message that a frame or a cause follows. An empty one means none.
export fn Joiner.new(size_limit: SizeLimit, quiet_period: QuietPeriod, marker: [u8] = []) -> Joiner
    fails BadOption {
  claim succeeds
    == (marker.size <= 64
      and not marker.starts_with(" ")
      and every byte in marker { byte >= 0x20 and byte != 0x7F })
  claim if succeeds {
    result.size_limit == size_limit
      and result.quiet_period == quiet_period
      and result.marker == marker
  }

  claim if succeeds { result.sources.is_empty() and result.returned().is_empty() }

  if not is_marker(marker) { fail :bad_marker }
  Joiner { size_limit, quiet_period, marker }
}

// Says that each line of a source is a record of "cri", "docker" or "syslog", until it's closed.
export fn Joiner.set_wrapping(edit self, name: [u8], wrapping: [u8]) fails Refusal {
  claim succeeds == (wrapping is "cri" | "docker" | "syslog" and not (old self).has_begun(name))
  claim if succeeds {
    @sources.get(name) is some(:wrapped(wrapped))
      and wrapped.wrapping.name == wrapping
      and wrapped.pushed().is_empty()
      and wrapped.history.is_empty()
      and not @has_begun(name)
  }

  claim if fails { identical(self, old self) }
  claim @leaves_others_alone(old self, name, []) and @returned() == (old self).returned()

  known =
    Wrapping.from_name(wrapping.utf8() else fail :unknown_wrapping) else fail :unknown_wrapping
  if @sources.get(name) is some(source) and source.has_begun() { fail :after_bytes }
  @sources[name] = :wrapped(Wrapped.new(name, known, @size_limit, @marker))
}

// Takes the next bytes of a source, which may begin or end anywhere in a line, and returns the
// events of that source that they complete. A source is opened by its first bytes.
export fn Joiner.push(edit self, name: [u8], bytes: [u8], arrived: Moment) -> List<Event> {
  claim @is_wrapped(name) == (old self).is_wrapped(name)
  claim @is_wrapped(name) or bytes_from(result, name) + @held(name) == (old self).held(name) + bytes
  claim @leaves_others_alone(old self, name, result)
  claim @returned() == (old self).returned() + result
  claim are_well_cut(result, @size_limit)
  claim @history(name) == (old self).history(name) + result
  claim bytes.is_empty() or @has_begun(name)
  claim if old @sources.get(name) is some(:wrapped(before)) {
    @sources.get(name) is some(:wrapped(after)) and after.goes_on_from(before, bytes)
  }

  // A cause puts every line that's held, waiting or not, in one event with it.
  claim if old @sources.get(name) is some(:plain(before))
      and before.ends_cause(bytes)
      and not (old self).is_quiet(name, arrived) {
    result.all(event => event.ending is :size_limit)
      and @sources.get(name) is some(:plain(after))
      and after.waiting_lines() == 0
  }

  // A line with the marker starts an entry, unless it's a cause or a Go panic's signal. If it may
  // be text of an error's message, it can wait to do so.
  claim if old @sources.get(name) is some(:plain(before)) and before.ends_marker_line(bytes) {
    @sources.get(name) is some(:plain(after)) and after.has_heeded_marker(before, bytes)
  }

  // Only a pause ends an event as quiet, and only bytes put the next pause off.
  claim @is_wrapped(name)
    or (old self).is_quiet(name, arrived)
    or every event in result { event.ending is not :quiet }
  claim if bytes.is_empty() { identical(self, old self) }
  claim bytes.is_empty()
    or @is_wrapped(name)
    or (@sources.get(name) is some(:plain(stream)) and stream.last_arrived == arrived)

  // A poll that found nothing doesn't put off the quiet period.
  if bytes.is_empty() { return [] }

  edit source = @sources.get_or_insert_by(
    name,
    () => :plain(Stream.new(name, [], @size_limit, @marker, arrived)),
  )
  source.push(bytes, arrived, @quiet_period, edit @outbox)
  @outbox.take_events()
}

// Returns the events of the sources that have been quiet for the quiet period. The joiner has no
// clock, so the collector calls this now and then.
export fn Joiner.tick(edit self, now: Moment) -> List<Event> {
  claim every name: [u8] {
    (old self).is_wrapped(name) or bytes_from(result, name) + @held(name) == (old self).held(name)
  }

  claim every name: [u8] {
    @history(name) == (old self).history(name) + events_from(result, name)
  }

  claim @returned() == (old self).returned() + result
  claim are_well_cut(result, @size_limit)

  // A quiet source or stream has no finished line left, and any other gives up nothing. However
  // often it's called, it doesn't put a quiet period off.
  claim every name, before in old @sources {
    @sources.get(name) is some(after) and after.has_ticked(before, now, @quiet_period)
  }

  for _, edit source in @sources {
    invariant @outbox.returned == old @outbox.returned
    invariant every _, each in @sources { each.is_ready(@outbox) }
    invariant every name: [u8] {
      @history(name) == (old self).history(name) + events_from(@outbox.events, name)
    }

    // The prover can find this one by itself, but only after a long search.
    invariant every name: [u8] {
      (old self).is_wrapped(name)
        or bytes_from(@outbox.events, name) + @held(name) == (old self).held(name)
    }

    invariant every name, before in old @sources {
      @sources.get(name) is some(after)
        and if _rest.has(name) {
          identical(after, before)
        } else {
          after.has_ticked(before, now, @quiet_period)
        }
    }

    source.tick(now, @quiet_period, edit @outbox)
  }

  @outbox.take_events()
}

// Returns all that's held for a source, and forgets the source.
export fn Joiner.close(edit self, name: [u8]) -> List<Event> {
  claim (old self).is_wrapped(name) or bytes_from(result, name) == (old self).held(name)
  claim @leaves_others_alone(old self, name, result)
  claim @returned() == (old self).returned() + result
  claim are_well_cut(result, @size_limit)
  claim (old self).is_finished_by(name, result)
  claim not @sources.has(name) and @held(name).is_empty()

  var source = @sources.swap_remove(name) else return []
  source.close(edit @outbox)
  @outbox.take_events()
}

// Closes every source.
export fn Joiner.close_all(edit self) -> List<Event> {
  claim every name: [u8] {
    ((old self).is_wrapped(name) or bytes_from(result, name) == (old self).held(name))
      and @held(name).is_empty()
  }

  claim @returned() == (old self).returned() + result
  claim are_well_cut(result, @size_limit) and @sources.is_empty()
  claim every name: [u8] { (old self).is_finished_by(name, events_from(result, name)) }

  for _, edit source in @sources {
    invariant @outbox.returned == old @outbox.returned
    invariant every name, each in @sources { not _rest.has(name) or each.is_ready(@outbox) }
    invariant every name: [u8] {
      (old self).is_wrapped(name)
        or bytes_from(@outbox.events, name)
          == if _rest.has(name) { [] } else { (old self).held(name) }
    }

    invariant every name: [u8] {
      if _rest.has(name) {
        events_from(@outbox.events, name) == []
      } else {
        (old self).is_finished_by(name, events_from(@outbox.events, name))
      }
    }

    source.close(edit @outbox)
  }

  @sources.clear()
  @outbox.take_events()
}
