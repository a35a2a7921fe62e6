// Learns how one source normally starts an entry.

import ./header { Header, header_of }

// The way that a line begins, apart from what changes between one entry and the next.
pub type Opening =
  | header(Header)
  | named_header  // "shop INFO …"
  | label(u8)     // "shop: …" or "web | …", with the mark after the word
  | symbol(u8)    // "[shop] …" or "> …"
  | code          // "1800000000.25 …" or "req-7f3a …"
  | prose

pub type Habits {
  // The openings of the latest entries.
  recent: Deque<Opening> = Deque(),
  // The same for entries that came after a pause, and so were surely no part of an earlier one.
  after_pauses: Deque<Opening> = Deque(),
}
  claim @recent.size <= 16 and @after_pauses.size <= 16

const history_size = 16
const spaces = ascii_set(" \t")

const word_ends =
  ascii_set_where(c => c is not ('a'..='z' | 'A'..='Z' | '0'..='9' | '_' | '-' | '.'))

pub fn opening_of(text: [u8]) -> Opening {
  if header_of(text) is some(header) { return :header(header) }
  first = text.first() else return :prose
  if word_ends.has(first) or first is '-' | '.' { return :symbol(first) }

  word_end = text.find_in_or_end(word_ends)
  rest = text[text.skip(word_end, spaces)..]
  if header_of(rest) is not none { return :named_header }
  if rest.first() is some(mark) and mark is ':' | '|' | '=' | '[' | '>' { return :label(mark) }
  if text[..word_end].any(c => c.is_digit()) { :code } else { :prose }
}

pub fn Habits.new() -> Habits { Habits {} }

// Notes that an entry began this way.
pub fn Habits.learn(edit self, opening: Opening, is_after_pause: Bool) {
  remember(edit @recent, opening)
  if is_after_pause { remember(edit @after_pauses, opening) }
}

pub fn Habits.forget(edit self) { @recent.clear() }

pub fn Habits.is_usual(self, opening: Opening) -> Bool {
  is_habit(opening, @recent.count(seen => seen == opening), @recent.size)
}

// Whether the source has a habit, and isn't known to start entries this way as well.
pub fn Habits.rules_out(self, opening: Opening) -> Bool {
  if @is_usual(opening) or @after_pauses.count(seen => seen == opening) >= 2 { return false }
  @recent.any(seen => seen != :prose and @is_usual(seen))
}

// Until a habit is known, the later lines of a message are counted as entries too. So the openings
// that are least likely to be there by chance need the smallest share.
fn is_habit(opening: Opening, count: Size, entries: Size) -> Bool {
  match opening {
    :header(:timestamp) | :header(:record) => count >= 3
    :header(:level) | :named_header => count >= 3 and count * 2 > entries
    :label(_) | :symbol(_) | :code => count >= 4 and count * 4 >= entries * 3
    :prose => false
  }
}

fn remember(edit history: Deque<Opening>, opening: Opening) {
  history.push_back(opening)
  if history.size > history_size { history.pop_front() }
}
