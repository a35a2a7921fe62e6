// What the collector gets back.

// Why an event ends where it does.
pub type Ending = next_entry | closed

// A log entry, with the lines that continue it.
pub data Event {
  source: List<u8>,
  // No two events of a joiner have the same id. The first is 1.
  id: Int,
  // When the event's first byte arrived.
  arrived: Moment,
  // The lines exactly as they were pushed, with their line endings.
  bytes: List<u8>,
  ending: Ending,
}

// Collects the events that one call returns, and gives out their ids.
pub data Outbox { last_id: Int, events: List<Event> = [] }

pub fn Outbox.new_id(edit self) -> Int {
  @last_id += 1
  @last_id
}
