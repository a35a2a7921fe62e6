// Collects the events that one call returns, and gives out their ids.

import ./event { Event, are_well_cut, have_own_ids, only_adds_to }

pub type Outbox {
  last_id: Size = 0,
  pub readonly events: List<Event> = [],
  // What earlier calls returned.
  pub readonly returned: ProofOnly<List<Event>> = proof_only([]),
  // The ids that have been given out and are on no event yet, each with the source and the stream
  // that have it.
  reserved: ProofOnly<SpecMap<Int, (List<u8>, List<u8>)>> = proof_only(SpecMap()),
}
  claim have_own_ids(@returned + @events)
  claim every id: Int {
    if @reserved.has(id) { 1 <= id <= @last_id }
  }
  claim every event in @returned + @events {
    if event.piece == 1 { event.id <= @last_id and not @reserved.has(event.id) }
  }

pub spec fn Outbox.is_reserved(self, id: Int, source: [u8], stream: [u8]) -> Bool {
  @reserved.get(id) is some(owner) and owner.0 == source and owner.1 == stream
}

// Whether a stream has left all the others' ids alone, and what earlier calls returned.
pub spec fn Outbox.keeps_others(self, before: Outbox, source: [u8], stream: [u8]) -> Bool {
  @returned == before.returned and every id: Int {
    if before.reserved.get(id) is some(owner) and not before.is_reserved(id, source, stream) {
      @reserved.get(id) == owner
    }
  }
}

// Whether all that has happened is that one source's streams have added events that fit the limit.
pub spec fn Outbox.follows(self, before: Outbox, source: [u8], size_limit: Int) -> Bool {
  @returned == before.returned
    and before.events.is_prefix_of(@events)
    and (every at in before.events.size..@events.size { @events[at].source == source })
    and only_adds_to(source, before.events, @events)
    and (are_well_cut(@events, size_limit) or not are_well_cut(before.events, size_limit))
    and every id: Int {
      if before.reserved.get(id) is some(owner) and owner.0 != source { @reserved.get(id) == owner }
    }
}

pub spec fn Outbox.has_ids_of(self, other: Outbox) -> Bool { identical(@reserved, other.reserved) }

pub fn Outbox.new() -> Outbox { Outbox {} }

pub fn Outbox.new_id(edit self, source: [u8], stream: [u8]) -> Int {
  claim @is_reserved(result, source, stream) and @keeps_others(old self, source, stream)
  claim @events == old @events

  @last_id += 1
  @reserved = proof_only(@reserved.with_entry(@last_id, (source, stream)))
  @last_id
}

pub fn Outbox.add(edit self, take event: Event) {
  proved require event.piece != 1 or @is_reserved(event.id, event.source, event.stream)
  claim @events == old @events + [event] and @keeps_others(old self, event.source, event.stream)

  @reserved = proof_only(if event.piece == 1 { @reserved.without(event.id) } else { @reserved })
  @events.push(event)
}

// Ends a call.
pub fn Outbox.take_events(edit self) -> List<Event> {
  claim result == old @events and @events.is_empty() and @returned == old @returned + result
  claim @has_ids_of(old self)

  @returned = proof_only(@returned + @events)
  replace(edit @events, [])
}
