// One of a joiner's sources, with or without a wrapping.

import ./event { Dating }
import ./outbox { Outbox }
import ./source { Source }
import ./wrapped { Wrapped }

pub type Input = plain(Source) | wrapped(Wrapped)

// Whether it has been pushed any bytes. Only bytes open a plain source.
pub fn Input.has_begun(self) -> Bool {
  match self {
    :plain(_) => true
    :wrapped(wrapped) => wrapped.last_arrived is not none
  }
}

pub spec fn Input.is_ready(self, outbox: Outbox) -> Bool {
  match self {
    :plain(source) => source.is_ready(outbox)
    :wrapped(_) => true
  }
}

pub fn Input.push(edit self, bytes: [u8], arrived: Moment, edit outbox: Outbox) {
  match edit self {
    :plain(source) => source.push(bytes, Dating { arrived }, edit outbox)
    :wrapped(wrapped) => wrapped.push(bytes, arrived, edit outbox)
  }
}

pub fn Input.tick(edit self, now: Moment, quiet_period: Duration, edit outbox: Outbox) {
  match edit self {
    :plain(source) => source.tick(now, quiet_period, edit outbox)
    :wrapped(wrapped) => wrapped.tick(now, quiet_period, edit outbox)
  }
}

pub fn Input.close(edit self, edit outbox: Outbox) {
  match edit self {
    :plain(source) => source.close(edit outbox)
    :wrapped(wrapped) => wrapped.close(edit outbox)
  }
}
