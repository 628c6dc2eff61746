// The answer's place in a statement, which is the row of words that are marked `is_answer`. A
// choice has the pick's own words there, since the grammar has to read them. An open question has
// one marker that stands for them all.

import ./clauses { Clause }
import ./words { Word }

// A statement's text before its answer and after it, with the spaces that set the answer apart.
pub data Frame { before: Text, after: Text }

// Returns none if no word of the statement is an answer's.
pub fn frame_of(statement: [Word]) -> Frame? {
  claim if has_marker(statement) { result is not none }

  start = try statement.find_where(word => word.is_answer)
  after = statement[(try end_in(statement))..]
  var frame = Frame { before: words.join(statement[..start]), after: words.join(after) }
  if start > 0 { frame.before.add(" ") }
  if after.first() is some(next) and next.follows_space() { frame.after.insert(0, " ") }
  frame
}

// The position after the answer's last word.
pub fn end_in(phrase: [Word]) -> Size? { (try phrase.find_last_where(word => word.is_answer)) + 1 }

// Whether all of an answer's words are still in its statement, unchanged and in a row.
pub fn has_whole(statement: [Word], answer: Str) -> Bool {
  start = statement.find_where(word => word.is_answer) else return false
  statement.slice(start, start + words.split(answer).size) is some(slot)
    and slot.all(word => word.is_answer)
}

// A marker's key says how the grammar treats it. No rule knows the first. The second is an adverb,
// which a search for the verb passes over.
const phrase_key = "?"
const adverb_key = "always"

pub fn marker() -> Word { Word { text: phrase_key, key: phrase_key, is_answer: true } }

// The marker for an answer such as "seldom", which goes before the verb.
pub fn adverb_marker() -> Word { Word { ..marker(), key: adverb_key } }

pub fn is_marker_key(key: Str) -> Bool { key == phrase_key or key == adverb_key }

// Each step from here to the statement claims to keep the marker, so the answer always has a place.
pub spec fn is_marker(word: Word) -> Bool {
  word.is_answer and word.text == "?" and word.key is "?" | "always"
}

pub spec fn has_marker(phrase: [Word]) -> Bool { phrase.any(word => is_marker(word)) }

pub spec fn is_filled(clause: Clause) -> Bool {
  has_marker(clause.subject) or has_marker(clause.rest)
}
