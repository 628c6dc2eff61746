// Reads an answer, without regard to its question.

import unicode

pub type Reply = skipped | yes | no | other

// Only a bare yes or no counts, with or without a courtesy. "No idea" and "yes, on Sundays" say
// something else, which a statement's polarity would lose.
pub fn reply_of(answer: Str) -> Reply {
  claim (result == :skipped) == unicode.trim(answer).is_empty()

  trimmed = unicode.trim(answer)
  if trimmed.is_empty() { return :skipped }
  plain = trimmed.trim_end_chars(final_marks).lower_ascii()
  (first, rest) = plain.cut_in(separators)
  if rest is some(courtesy) and not is_courtesy(courtesy.trim()) { return :other }
  reply_of_word(first)
}

const final_marks = ascii_set(".!")
const separators = ascii_set(" ,")

table reply_of_word(word: Str) -> Reply {
  "yes" or "yeah" or "yep" or "yup" or "y" => :yes
  "no" or "nope" or "nah" or "n"           => :no
  else                                     => :other
}

fn is_courtesy(text: Str) -> Bool { text is "please" | "thanks" | "thank you" }
