// Defines the terms that the claims use, from NOTES.md. Nothing here is built, and none of it may
// be shared with the code that it judges, or one slip would change both.

import unicode

pub spec fn is_yes(answer: Str) -> Bool {
  is_just(answer, "yes")
    or is_just(answer, "yeah")
    or is_just(answer, "yep")
    or is_just(answer, "yup")
    or is_just(answer, "y")
}

pub spec fn is_no(answer: Str) -> Bool {
  is_just(answer, "no") or is_just(answer, "nope") or is_just(answer, "nah") or is_just(answer, "n")
}

// Whether an answer is this word in any case, with at most a courtesy and closing marks after it.
spec fn is_just(answer: Str, word: Str) -> Bool {
  said = unicode.trim(answer).trim_end_chars(ascii_set(".!")).lower_ascii()
  rest = said.bytes.strip_prefix(word) else return false
  rest.is_empty()
    or (rest[0] is ' ' | ',' and rest[1..].trim() is "please" | "thanks" | "thank you")
}
