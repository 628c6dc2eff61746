// Fits an answer to a question that asks for a person or a thing.

import ./gaps
import ./words { Word, set_of }

// A thing of these kinds is known by its number, as "room 12" is.
const numbered = set_of("""
  apartment bus channel flight floor gate level option page platform room route row seat size table
  terminal version
  """)

// Returns the words that take the place of "what" or "which" and its noun.
pub fn thing(noun: [Word], answer: [Word]) -> List<Word> {
  is_number = answer is [only] and only.key.get(0) is some('0'..='9') and not is_ordinal(only.key)
  if is_number and noun.size == 1 and numbered.has(noun[0].key) {
    [noun[0], gaps.marker()]
  } else {
    [gaps.marker()]
  }
}

pub fn is_ordinal(key: Str) -> Bool {
  key.get(0) is some('0'..='9') and key.last_bytes(2) is "st" | "nd" | "rd" | "th"
}
