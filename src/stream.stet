// Turns one stream's bytes into lines, and its lines into events. A wrapped source has a stream for
// each of its writers, and a plain source has just one, whose name is empty.

import ./backlog { Backlog }
import ./draft { Draft }
import ./event {
  Dating, Event, SizeLimit, added_by_one, are_well_cut, bytes_from, completes_none,
  only_adds_events_to, only_adds_to, only_end_by, added_by_one_stream, text_from,
}
import ./history { is_complete, is_open, keeps_rules }
import ./line {
  begins_with_cause, examined_size, is_cause, is_frame_or_cause, is_its_first_line, is_one_line,
  is_settled,
}
import ./marker { Marker, starts_by }
import ./outbox { Outbox }
import ./reader { Reader, Reading }

pub type Stream {
  reader: Reader,
  draft: Draft,
  backlog: Backlog = Backlog.new(),
  // The start of a line that the reader hasn't seen yet, and when it began to arrive.
  partial: List<u8> = [],
  line_dating: Dating = Dating {},
  pub readonly last_arrived: Moment,
}
  claim not @partial.has('\n')
  claim if @draft.ends_mid_line() {
    @backlog.is_empty() and @partial.is_empty() and not @draft.bytes.has('\n')
  }
  claim if @backlog.ends_mid_line() { @partial.is_empty() }
  claim @backlog.is_whole_or_over(@draft.size_limit)
  claim @partial.size <= max(@draft.size_limit, examined_size) and is_counted(@backlog, @reader)

// Whether the reader, which keeps a message within its limits, has counted all that's waiting.
spec fn is_counted(backlog: Backlog, reader: Reader) -> Bool {
  backlog.line_count() <= reader.waiting_lines() and backlog.bytes().size <= reader.waiting_size()
}

pub spec fn Stream.source(self) -> [u8] { @draft.source }

pub fn Stream.name(self) -> [u8] { @draft.stream }

pub spec fn Stream.size_limit(self) -> Int { @draft.size_limit }

pub spec fn Stream.marker(self) -> [u8] { @reader.marker }

// The bytes that have been pushed and not yet returned.
pub spec fn Stream.held(self) -> [u8] { @draft.bytes + @backlog.bytes() + @partial }

pub spec fn Stream.history(self) -> [Event] { @draft.history }

// Whether the stream hasn't been closed, and can go on adding to this outbox.
pub spec fn Stream.is_ready(self, outbox: Outbox) -> Bool {
  @draft.has_id(outbox) and @draft.can_go_on() and @backlog.is_settled() and is_open(@history())
}

// How many lines are waiting to learn if they're an error's message.
pub spec fn Stream.waiting_lines(self) -> Int { @backlog.line_count() }

pub spec fn Stream.copied_size(self) -> Int { @reader.copied_size() }

// A stream holds an event, an unfinished line and what may be a message, and remembers two lines.
pub spec fn Stream.is_bounded(self, size_limit: Int) -> Bool {
  @held().size <= size_limit + max(size_limit, 1024) + 16 * 1024
    and @waiting_lines() <= 64
    and @copied_size() <= 2 * 1024
}

// Whether there's an unfinished line that's so long that the reader has seen it already.
spec fn Stream.is_line_seen(self) -> Bool { @draft.ends_mid_line() or @backlog.ends_mid_line() }

// Whether its unfinished line, if there's one, is as it was.
pub spec fn Stream.has_line_of(self, before: Stream) -> Bool {
  @partial == before.partial and @is_line_seen() == before.is_line_seen()
}

// Whether the marker has no less hold on that line, unless the reader has judged it already.
pub spec fn Stream.has_marker_as_strict_as(self, before: Stream) -> Bool {
  @is_line_seen() or @reader.is_as_strict_as(before.reader)
}

// Whether the bytes are a cause's line, or the rest of one that the reader hasn't seen yet.
pub spec fn Stream.ends_cause(self, bytes: [u8]) -> Bool {
  not @is_line_seen()
    and is_one_line(bytes)
    and bytes.last() == '\n'
    and begins_with_cause(@partial + bytes)
}

// The same for a line that has the marker, and is neither a cause nor a Go panic's signal.
pub spec fn Stream.ends_marker_line(self, bytes: [u8]) -> Bool {
  not @is_line_seen()
    and is_one_line(bytes)
    and bytes.last() == '\n'
    and starts_by(@marker(), @partial + bytes)
    and not @reader.takes_for_signal(@partial + bytes)
}

// Whether the line that the bytes ended is all of the open event, which continues no other, and
// nothing waits behind it. Only text of an error's message may wait to start its entry instead.
pub spec fn Stream.has_heeded_marker(self, before: Stream, bytes: [u8]) -> Bool {
  @partial.is_empty() and heeds_marker(before.partial + bytes, before.reader, @draft, @backlog)
}

spec fn heeds_marker(line: [u8], old_reader: Reader, draft: Draft, backlog: Backlog) -> Bool {
  (draft.is_new_entry(line) and backlog.is_empty())
    or (old_reader.takes_for_message(line) and backlog.ends_with_start(line))
}

// Whether what was held and what was added are now, in order, in the outbox or still held, and
// the outbox is still well cut.
spec fn moves_on(
  before: Stream,
  old_outbox: Outbox,
  added: [u8],
  after: Stream,
  outbox: Outbox,
) -> Bool {
  source = before.source()
  limit = before.size_limit()
  after.size_limit() == limit
    and after.marker() == before.marker()
    and (are_well_cut(outbox.events, limit) or not are_well_cut(old_outbox.events, limit))
    and after.source() == source
    and after.draft.records(before.draft, old_outbox, outbox)
    and only_adds_to(source, old_outbox.events, outbox.events)
    and bytes_from(outbox.events, source) + after.held()
      == bytes_from(old_outbox.events, source) + before.held() + added
}

// The same, as the other streams of a wrapped source see it.
pub spec fn Stream.moves_stream_on(
  self,
  before: Stream,
  old_outbox: Outbox,
  added: [u8],
  outbox: Outbox,
) -> Bool {
  @source() == before.source()
    and @name() == before.name()
    and @size_limit() == before.size_limit()
    and @marker() == before.marker()
    and outbox.follows(old_outbox, @source(), @size_limit())
    and outbox.keeps_others(old_outbox, @source(), @name())
    and text_from(outbox.events, @name()) + @held()
      == text_from(old_outbox.events, @name()) + before.held() + added
    and every other: [u8] {
      other == @name() or text_from(outbox.events, other) == text_from(old_outbox.events, other)
    }
}

proof fn as_a_stream(
  before: Stream,
  old_outbox: Outbox,
  added: [u8],
  after: Stream,
  outbox: Outbox,
) {
  require moves_on(before, old_outbox, added, after, outbox)
  claim after.moves_stream_on(before, old_outbox, added, outbox)

  added_by_one_stream(after.source(), after.name(), old_outbox.events, outbox.events, after.name())
  prove every other: [u8] {
    other == after.name() or text_from(outbox.events, other) == text_from(old_outbox.events, other)
  } by {
    added_by_one_stream(after.source(), after.name(), old_outbox.events, outbox.events, other)
  }
}

// A stream is opened as its first bytes arrive, so they don't come after a quiet period.
pub fn Stream.new(
  source: [u8],
  name: [u8],
  size_limit: SizeLimit,
  marker: Marker,
  opened: Moment,
) -> Stream {
  Stream {
    reader: Reader.new(marker),
    draft: Draft.new(source, name, size_limit),
    last_arrived: opened,
  }
}

pub fn Stream.push(edit self, bytes: [u8], dating: Dating, edit outbox: Outbox) {
  proved require @is_ready(outbox)
  claim moves_on(old self, old outbox, bytes, self, outbox) and @is_ready(outbox)
  claim @moves_stream_on(old self, old outbox, bytes, outbox) by {
    as_a_stream(old self, old outbox, bytes, self, outbox)
  }

  claim only_end_by(:next_entry, old outbox.events, outbox.events)
  claim @last_arrived == dating.arrived
  claim if (old self).ends_cause(bytes) {
    @waiting_lines() == 0 and completes_none(old outbox.events, outbox.events)
  }

  claim if (old self).ends_marker_line(bytes) { @has_heeded_marker(old self, bytes) }

  @last_arrived = dating.arrived
  var at = 0
  while at < bytes.size {
    invariant if (old self).ends_cause(bytes) {
      if at == 0 {
        @ends_cause(bytes) and identical(outbox, old outbox)
      } else {
        at == bytes.size
          and @waiting_lines() == 0
          and completes_none(old outbox.events, outbox.events)
      }
    }

    invariant if (old self).ends_marker_line(bytes) {
      if at == 0 {
        @ends_marker_line(bytes) and @partial == old @partial and identical(@reader, old @reader)
      } else {
        at == bytes.size and @has_heeded_marker(old self, bytes)
      }
    }

    end = if bytes[at..].find('\n') is some(offset) { at + offset + 1 } else { bytes.size }
    @add_fragment(bytes[at..end], dating, edit outbox)
    at = end
  }
}

// Completes the event if the stream has been quiet for long enough. An unfinished line stays,
// since its rest would otherwise be in another event.
pub fn Stream.tick(edit self, now: Moment, quiet_period: Duration, edit outbox: Outbox) {
  proved require @is_ready(outbox)
  claim moves_on(old self, old outbox, [], self, outbox)
  claim @moves_stream_on(old self, old outbox, [], outbox) by {
    as_a_stream(old self, old outbox, [], self, outbox)
  }

  claim only_adds_events_to(@source(), old outbox.events, outbox.events) by {
    added_by_one(@source(), old outbox.events, outbox.events)
  }

  claim @is_ready(outbox) and @last_arrived == old @last_arrived
  claim @has_line_of(old self) and @has_marker_as_strict_as(old self)
  claim Backlog.release(is_message: true) never called
  claim if now - old @last_arrived >= quiet_period {
    not @held().has('\n')
  } else {
    identical(self, old self) and identical(outbox, old outbox)
  }

  if now - @last_arrived < quiet_period { return }
  @backlog.release(false, edit @draft, edit outbox)
  @reader.end_message(@draft.ends_mid_line())
  if @draft.ends_mid_line() { return }
  @draft.finish(:quiet, edit outbox)

  // A pause inside a line comes from the writer's buffer, and says nothing about its entries.
  if @partial.is_empty() { @reader.pause() }
}

// Returns everything, including a last line that has no newline.
pub fn Stream.close(edit self, edit outbox: Outbox) {
  proved require @is_ready(outbox)
  claim moves_on(old self, old outbox, [], self, outbox)
  claim @moves_stream_on(old self, old outbox, [], outbox) by {
    as_a_stream(old self, old outbox, [], self, outbox)
  }

  claim only_adds_events_to(@source(), old outbox.events, outbox.events) by {
    added_by_one(@source(), old outbox.events, outbox.events)
  }

  claim @held().is_empty()
  claim keeps_rules(@history(), @size_limit()) and is_complete(@history())

  if not @partial.is_empty() {
    line = replace(edit @partial, [])
    add_line(edit @draft, edit @backlog, edit @reader, line, @line_dating, edit outbox)
  }

  @backlog.release(false, edit @draft, edit outbox)
  @draft.finish(:closed, edit outbox)
}

// Takes a whole line or a part of one.
fn Stream.add_fragment(edit self, fragment: [u8], dating: Dating, edit outbox: Outbox) {
  proved require is_one_line(fragment)
  proved require @is_ready(outbox)
  claim moves_on(old self, old outbox, fragment, self, outbox) and @is_ready(outbox)
  claim only_end_by(:next_entry, old outbox.events, outbox.events)
  claim if (old self).ends_cause(fragment) {
    @waiting_lines() == 0 and completes_none(old outbox.events, outbox.events)
  }

  claim if (old self).ends_marker_line(fragment) { @has_heeded_marker(old self, fragment) }
  claim before Backlog.release(_, is_message, _, _) {
    not is_message or is_frame_or_cause(old @partial + fragment)
  }

  if @draft.ends_mid_line() or @backlog.ends_mid_line() {
    if @reader.read_rest(fragment.size) is :waits and @backlog.ends_mid_line() {
      @backlog.add(fragment, @line_dating, false)
    } else {
      @backlog.release(false, edit @draft, edit outbox)
      @draft.add(fragment, @line_dating, edit outbox)
    }

    return
  }

  ends_line = fragment.last() == '\n'
  if @partial.is_empty() and ends_line {
    // This usual case saves a copy.
    add_line(edit @draft, edit @backlog, edit @reader, fragment, dating, edit outbox)
    return
  }

  if @partial.is_empty() { @line_dating = dating }

  // A line that's too long for one piece goes ahead without its end, so that a stream with no
  // newlines can't fill the memory. It still waits for all that the reader looks at.
  @partial.extend(fragment)
  if ends_line or @partial.size > max(@draft.size_limit, examined_size) {
    line = replace(edit @partial, [])
    add_line(edit @draft, edit @backlog, edit @reader, line, @line_dating, edit outbox)
  }
}

// This is no method, since a method has to keep Stream's claims. The close gives it a short line
// with no newline, which breaks them until the close has finished the event.
fn add_line(
  edit draft: Draft,
  edit backlog: Backlog,
  edit reader: Reader,
  line: [u8],
  dating: Dating,
  edit outbox: Outbox,
) {
  proved require draft.has_id(outbox) and draft.can_go_on() and backlog.is_settled()
  proved require not draft.ends_mid_line() and not backlog.ends_mid_line() and is_one_line(line)
  claim if is_counted(old backlog, old reader) { is_counted(backlog, reader) }
  claim draft.source == old draft.source and draft.size_limit == old draft.size_limit
  claim draft.records(old draft, old outbox, outbox)
  claim only_adds_to(draft.source, old outbox.events, outbox.events)
  claim bytes_from(outbox.events, draft.source) + draft.bytes + backlog.bytes()
    == bytes_from(old outbox.events, draft.source) + old draft.bytes + (old backlog).bytes() + line
  claim if are_well_cut(old outbox.events, draft.size_limit) {
    are_well_cut(outbox.events, draft.size_limit)
  }

  claim only_end_by(:next_entry, old outbox.events, outbox.events)
  claim backlog.is_empty() or (draft.can_go_on() and not draft.ends_mid_line())
  claim if is_settled(line) { draft.can_go_on() and backlog.is_settled() }

  // A cause goes in the event before it, or if a pause has returned that, in one that continues it.
  // It takes along any lines that were waiting, so they can't come between it and its error.
  claim if is_cause(line) {
    backlog.is_empty() and completes_none(old outbox.events, outbox.events)
  }

  claim if is_cause(line) and not (old draft.bytes).is_empty() { draft.id == old draft.id }
  claim if is_cause(line) and (old draft).entry_id() is not none {
    draft.entry_id() == (old draft).entry_id()
  }

  // Only a frame or a cause keeps the lines that were waiting from starting their entries.
  claim before Backlog.release(_, is_message, _, _) { not is_message or is_frame_or_cause(line) }

  claim reader.marker == old reader.marker
  claim if starts_by(reader.marker, line) and not (old reader).takes_for_signal(line) {
    heeds_marker(line, old reader, draft, backlog)
  }

  proof is_its_first_line(line)
  Reading { verdict, outcome } = reader.read(line)
  if outcome is :waits {
    backlog.add(line, dating, verdict is :starts)
    return
  }

  backlog.release(outcome is :joins, edit draft, edit outbox)
  if verdict is :starts { draft.finish(:next_entry, edit outbox) }
  draft.add(line, dating, edit outbox)
}
