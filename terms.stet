// Defines the terms that the claims use, from README.md. Nothing here is built, and none of it may
// be shared with the code that it judges, or one slip would change both.

import unicode

pub spec fn is_yes(answer: Str) -> Bool {
  is_just(answer, "yes")
    or is_just(answer, "yeah")
    or is_just(answer, "yep")
    or is_just(answer, "yup")
    or is_just(answer, "y")
}

pub spec fn is_no(answer: Str) -> Bool {
  is_just(answer, "no") or is_just(answer, "nope") or is_just(answer, "nah") or is_just(answer, "n")
}

pub spec fn is_both_or_all(answer: Str) -> Bool {
  is_just(answer, "both") or is_just(answer, "all")
}

pub spec fn is_neither_or_none(answer: Str) -> Bool {
  is_just(answer, "neither") or is_just(answer, "none")
}

// Whether an answer is this word in any case, with at most a courtesy and closing marks after it.
spec fn is_just(answer: Str, word: Str) -> Bool {
  said = unicode.trim(answer).trim_end_chars(ascii_set(".!")).lower_ascii()
  rest = said.bytes.strip_prefix(word) else return false
  rest.is_empty()
    or (rest[0] is ' ' | ',' and rest[1..].trim() is "please" | "thanks" | "thank you")
}

// How many of a text's words are negative. A word is a row of letters and apostrophes.
pub spec fn negations_in(text: [u8]) -> Int {
  opaque

  claim result >= 0

  spaced(text).parts(' ').count(word => is_negation(word))
}

// The text in lower case, with one kind of apostrophe, and a space for whatever isn't in a word.
pub spec fn spaced(text: [u8]) -> [u8] { utf8_chars(text).flat_map(code => spelling(code)) }

pub spec fn spelling(code: Int) -> [u8] {
  if code is '\'' | '’' | '‘' | 'ʼ' | '´' | '`' { return ['\''] }
  if 'A' <= code <= 'Z' { return utf8_of(code - 'A' + 'a') }
  if 0 <= code <= 0x10ffff and Char.of(u32(code)) is some(c) and unicode.is_letter(c) {
    utf8_of(code)
  } else {
    [' ']
  }
}

pub spec fn is_negation(word: [u8]) -> Bool {
  word.contains("n't") or word.parts('\'').any(part => is_negative_word(part))
}

pub spec fn is_negative_word(word: [u8]) -> Bool {
  word is "no" | "not" | "never" | "neither" | "nor" | "cannot"
    or word is "none" | "nobody" | "noone" | "nothing" | "nowhere"
    or word is "hardly" | "scarcely" | "barely"
    or word is "aint" | "arent" | "isnt" | "wasnt" | "werent"
    or word is "dont" | "doesnt" | "didnt" | "havent" | "hasnt" | "hadnt"
    or word is "cant" | "couldnt" | "wont" | "wouldnt" | "shant" | "shouldnt"
    or word is "darent" | "mightnt" | "mustnt" | "neednt" | "oughtnt"
}

// Whether a text is the plain one, apart from at most a capital at its start and a stop at its end.
pub spec fn is_same_wording(text: [u8], plain: [u8]) -> Bool {
  text == plain
    or text == plain + ['.']
    or text == with_capital(plain)
    or text == with_capital(plain) + ['.']
}

pub spec fn with_capital(text: [u8]) -> [u8] {
  if text.get(0) is some('a'..='z') { [text[0].upper_ascii()] + text[1..] } else { text }
}

pub spec fn has_stop(text: [u8]) -> Bool {
  text.ends_with(".") or text.ends_with("!") or text.ends_with(".\"") or text.ends_with("!\"")
}

// No word runs across a space, a comma or a full stop.
pub proof fn negations_add_up(before: [u8], mark: u8, after: [u8]) {
  require is_utf8(before), mark is ' ' | ',' | '.'
  claim negations_in(before + [mark] + after) == negations_in(before) + negations_in(after)

  utf8_chars_join(before, [mark] + after)

  // The mark is spelled as a space, so each side keeps its own words.
  prove spelling(mark) == [' ']
  prove spaced(before + [mark] + after) == spaced(before) + [' '] + spaced(after)

  // The words of the whole are then those of one side followed by those of the other.
  parts_join(spaced(before), ' ', spaced(after))
}

pub proof fn capital_keeps_negations(first: u8, rest: [u8]) {
  require 'a' <= first <= 'z'
  claim negations_in([first.upper_ascii()] + rest) == negations_in([first] + rest)

  // A letter is spelled the same in either case.
  prove spelling(first) == spelling(first.upper_ascii())
  prove spaced([first.upper_ascii()] + rest) == spaced([first] + rest)
}
