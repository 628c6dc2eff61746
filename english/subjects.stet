// Finds where a question's subject ends.

import ./lexicon
import ./words { Word, key_at, set_of }

// These widen a pronoun, as in "you and Ann" or "you both".
const pronoun_extensions = set_of("and or , all both each guys two three")

// Returns how many of these words, which followed the auxiliary, are the subject.
pub fn size_in(phrase: [Word]) -> Size? {
  first = key_at(phrase, 0)
  if not (lexicon.subject_pronouns.has(first) or first == "there") { return none }
  if pronoun_extensions.has(key_at(phrase, 1)) { none } else { 1 }
}
