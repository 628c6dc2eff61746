// Reads an answer, without regard to its question.

import unicode
import ../terms
import ./clauses
import ./lexicon
import ./subjects
import ./verbs
import ./words { Word, key_at, set_of }

pub type Reply = skipped | yes | no | other

// Only a bare yes or no counts, with or without a courtesy. "No idea" and "yes, on Sundays" say
// something else, which a statement's polarity would lose.
pub fn reply_of(answer: Str) -> Reply {
  claim (result == :skipped) == unicode.trim(answer).is_empty()
  claim (result == :yes) == terms.is_yes(answer)
  claim (result == :no) == terms.is_no(answer)

  if unicode.trim(answer).is_empty() { return :skipped }
  if lone_word(answer) is some(word) { reply_of_word(word) } else { :other }
}

// What an answer may say of a whole list of options.
pub type Sweep = both | all | no_option

pub fn sweep_of(answer: Str) -> Sweep? {
  claim (result is some(:both | :all)) == terms.is_both_or_all(answer)
  claim (result is some(:no_option)) == (terms.is_no(answer) or terms.is_neither_or_none(answer))

  word = try lone_word(answer)
  match word {
    "both" => :both
    "all" => :all
    "neither" | "none" => :no_option
    else => if reply_of_word(word) == :no { :no_option } else { none }
  }
}

// Returns an answer's first word in lower case, if no more than a courtesy follows it.
fn lone_word(answer: Str) -> Text? {
  plain = unicode.trim(answer).trim_end_chars(final_marks).lower_ascii()
  (first, rest) = plain.cut_in(separators)
  if rest is some(courtesy) and not is_courtesy(courtesy.trim()) { none } else { first }
}

const final_marks = ascii_set(".!")
const separators = ascii_set(" ,")

table reply_of_word(word: Str) -> Reply {
  "yes" or "yeah" or "yep" or "yup" or "y" => :yes
  "no" or "nope" or "nah" or "n"           => :no
  else                                     => :other
}

pub fn is_courtesy(text: Str) -> Bool { text is "please" | "thanks" | "thank you" }

// The answer without the space around it, or a full stop that only ends it. A speech recognizer
// gives "Three.", whose stop can't go in the middle of a statement.
pub fn wording(answer: Str) -> Str {
  claim result == unicode.trim(answer) or result == unicode.trim(answer).trim_suffix(".")

  trimmed = unicode.trim(answer)
  (before, after) = trimmed.cut_last(' ')
  keeps_stop = words.is_abbreviation(after else before) or trimmed.ends_with("..")
  if keeps_stop { trimmed } else { trimmed.trim_suffix(".") }
}

// A statement made with one of these would claim what wasn't said, as in "your name is skip".
const evasions = set_of("""
  decline depends dunno idk maybe na pardon pass perhaps refuse skip skipped sorry tba tbd undecided
  unknown unsure what whatever whenever wherever
  """)

// These add nothing to an evasion, as in "I'd rather skip this one". An apostrophe ends a word
// here.
const padding = set_of("""
  answer d for i it just later let ll now on prefer question rather s say that the this to want
  """)

// Whether an answer only passes over its question.
fn is_evasion(wording: Str) -> Bool {
  said = words.parts_of(wording, words.is_letter_or_digit).map(part => Word(part.lower_ascii()))
  if words.join(said) is "n a" | "next" | "next question" | "ask me later" | "who knows" {
    return true
  }

  // "The pass" is a thing.
  at = said.find_where(word => evasions.has(word.key)) else return false
  if lexicon.is_determiner(key_at(said, at - 1)) { return false }

  // "Maybe one" is a count, but "skip this one" isn't.
  end = said.size - if words.join(said.last_items(2)) is "this one" | "that one" { 1 } else { 0 }
  said[..end].all(word => evasions.has(word.key) or padding.has(word.key))
}

// These are said to the asker, and aren't a part of what's asked for.
const asides = set_of("yes yeah yep yup nope nah please thanks thank um uh")
const pauses = ascii_set(",;")

fn is_aside(word: Word) -> Bool {
  asides.has(word.key.cut_in(pauses).0.trim_end_chars(final_marks))
}

// Returns the words of an answer, if it could be a part of a statement.
pub fn usable_words(wording: Str) -> List<Word>? {
  if wording.has_controls() or wording.has('?') or wording.ends_with(",") { return none }
  if not wording.chars.any(words.is_letter_or_digit) { return none }
  if is_evasion(wording) { return none }
  parts = words.split(wording)
  if wording.lower_ascii() is "nothing" | "nobody" | "no one" | "never" { return parts }
  if words.negation_count(wording) > 0 { return none }
  if parts.any(is_aside) { none } else { parts }
}

// Whether an answer has a subject or a verb of its own, as "I want tea" and "tea is fine" do.
pub fn is_clause(answer: [Word]) -> Bool {
  (answer.size > 1 and lexicon.subject_pronouns.has(key_at(answer, 0)))
    or answer.any(word => is_verb_or_contraction(word.key))
    or has_modal(answer)
}

// Tells "tea would be nice" from "Will Cook" and "a can opener".
fn has_modal(answer: [Word]) -> Bool {
  for at, word in answer {
    next = key_at(answer, at + 1)
    if at > 0
        and not (word.is_label() or lexicon.is_determiner(answer[at - 1].key))
        and clauses.auxiliary_of(word.key) is some(:modal(_))
        and (lexicon.is_base_verb(next) or lexicon.adverbs.has(next)) {
      return true
    }
  }

  false
}

// Whether a verb may follow an answer's noun, as in "the car stalled". So it may in "the room
// booked by Ann", and this is only for a question that's usually answered by a sentence.
pub fn may_be_clause(answer: [Word]) -> Bool {
  run = subjects.run_at(answer, 0) else return false
  answer[run.head + 1..].any(word => {
    lexicon.is_past(word.key) or verbs.has_form(word.key, :third_singular)
  })
}

fn is_verb_or_contraction(key: Str) -> Bool {
  (stem, ending) = key.cut('\'')
  if ending is not none {
    return lexicon.subject_pronouns.has(stem) or stem is "that" | "there"
  }

  // "Will", "May" and "5 am" are likelier answers than the verbs that are spelled the same.
  key != "am" and clauses.auxiliary_of(key) is some(:be(_) | :do(_) | :have(_))
}
