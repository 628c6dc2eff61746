// Finds the terms of a declaration, whose "any" means "every", as in "are you free from any
// disease". Only spelling counts, so a noun such as "the guarantee" begins them too.

import ./words { Word, set_of }

const declaring_words = set_of("deny guarantee pledge release swear")

// The words from a phrase's first "deny", "commit to", "free from" or the like on.
pub fn terms_in(phrase: [Word]) -> [Word] {
  for at, word in phrase {
    if word.has_part(part => declaring_words.has(part))
        or has_pair(phrase, at, "commit", "to")
        or begins_freedom(phrase, at) {
      return phrase[at..]
    }
  }

  phrase[..0]
}

// The words from its first "free from" or "free of" on.
pub fn freedom_in(phrase: [Word]) -> [Word] {
  for at in 0..phrase.size {
    if begins_freedom(phrase, at) { return phrase[at..] }
  }

  phrase[..0]
}

fn begins_freedom(phrase: [Word], at: Size) -> Bool {
  has_pair(phrase, at, "free", "from") or has_pair(phrase, at, "free", "of")
}

fn has_pair(phrase: [Word], at: Size, first: Str, second: Str) -> Bool {
  some([word, next]) = phrase.slice(at, at + 2) else return false
  word.ends_in(first) and next.has_part(part => part == second)
}
