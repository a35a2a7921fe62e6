// Learns how one source normally starts an entry.

import fnv
import ./header { Header, header_of }

// The way that a line begins, apart from what changes between one entry and the next.
pub type Opening =
  | header(Header)
  | named_header  // "shop INFO …"
  | label(u8)     // "shop: …" or "web | …", with the mark after the word
  | symbol(u8)    // "[shop] …" or "> …"
  | code          // "1800000000.25 …" or "req-7f3a …"
  | prose

// An entry's opening, and whether that had a name in it, as "[shop]" does and "[12.5]" doesn't.
data Start { opening: Opening, has_name: Bool }

pub type Habits {
  // How the latest entries began, apart from crashes.
  recent: Deque<Start> = Deque(),
  // The same for entries that came after a pause, and so were surely no part of an earlier one.
  after_pauses: Deque<Opening> = Deque(),
  // The names that the latest entries of any kind began with.
  names: Deque<u64?> = Deque(),
}
  claim @recent.size <= 16 and @after_pauses.size <= 16 and @names.size <= 16

const history_size = 16
const spaces = ascii_set(" \t")

const word_ends =
  ascii_set_where(c => c is not ('a'..='z' | 'A'..='Z' | '0'..='9' | '_' | '-' | '.'))

pub fn opening_of(text: [u8]) -> Opening {
  if header_of(text) is some(header) { return :header(header) }
  first = text.first() else return :prose
  if word_ends.has(first) or first is '-' | '.' { return :symbol(first) }

  word_end = text.find_in_or_end(word_ends)
  rest = text[text.skip(word_end, spaces)..]
  if header_of(rest) is not none { return :named_header }
  if rest.first() is some(mark) and mark is ':' | '|' | '=' | '[' | '>' { return :label(mark) }
  if text[..word_end].any(c => c.is_digit()) { :code } else { :prose }
}

// Returns a hash of the word or the name in brackets that a line begins with, so that a long one
// takes no more room. A number is no name, and braces are left to JSON.
fn name_of(text: [u8]) -> u64? {
  end = match try text.first() {
    '[' => try text.find(']')
    '(' => try text.find(')')
    '<' => try text.find('>')
    else => text.find_in_or_end(word_ends)
  }

  name = text[..end]
  if name.any(c => c.is_letter() or c >= 0x80) { fnv.hash_64(name) } else { none }
}

pub fn Habits.new() -> Habits { Habits {} }

// Notes an entry's first line, and its opening if that's a normal one.
pub fn Habits.learn(edit self, text: [u8], normal: Opening?, is_after_pause: Bool) {
  name = name_of(text)
  remember(edit @names, name)

  opening = normal else return
  remember(edit @recent, Start { opening, has_name: name is not none })
  if is_after_pause { remember(edit @after_pauses, opening) }
}

// For a source whose format may have changed. The other two lists stay, since neither can hide an
// entry: an opening that came after pauses only starts entries, and a name only ends messages.
pub fn Habits.forget_usual_openings(edit self) { @recent.clear() }

pub fn Habits.is_usual(self, opening: Opening) -> Bool {
  // Prose is common and is never a habit, so this saves counting it.
  if opening is :prose { return false }
  is_habit(opening, @recent.count(seen => seen.opening == opening), @recent.size)
}

// Whether a line is so like the source's own entries that it can't be more of a message. Messages
// have words with marks and names in brackets too, so for those the form isn't enough.
pub fn Habits.ends_message(self, text: [u8]) -> Bool {
  opening = opening_of(text)
  if not @is_usual(opening) { return false }

  is_habit_of_names = opening is :label(_) | :symbol(_)
    and @recent.count(seen => seen.opening == opening and seen.has_name) * 2 > @recent.size
  not is_habit_of_names or (name_of(text) is some(name) and @names.any(seen => seen == name))
}

// Whether the source has a habit, and isn't known to start entries this way as well.
pub fn Habits.rules_out(self, opening: Opening) -> Bool {
  if @is_usual(opening) or @after_pauses.count(seen => seen == opening) >= 2 { return false }
  @recent.any(seen => seen.opening != :prose and @is_usual(seen.opening))
}

// Until a habit is known, the later lines of a message are counted as entries too. So the openings
// that are least likely to be there by chance need the smallest share.
fn is_habit(opening: Opening, count: Size, entries: Size) -> Bool {
  match opening {
    :header(:timestamp) | :header(:structured) => count >= 3
    :header(:level) | :named_header => count >= 3 and count * 2 > entries
    :label(_) | :symbol(_) | :code => count >= 4 and count * 4 >= entries * 3
    :prose => false
  }
}

fn remember<Item: Plain>(edit history: Deque<Item>, item: Item) {
  history.push_back(item)
  if history.size > history_size { history.pop_front() }
}
