// Makes a verb agree with a pronoun that has changed, and notices one that would be left behind.

import ./clauses { Agreement }
import ./lexicon
import ./slots
import ./verbs
import ./words { Word, key_at }

// Makes a verb that followed "I", "we" or "you" agree with its new subject.
pub fn agreeing(verb: Word, agreement: Agreement) -> Word? {
  claim if slots.is_marker(verb) { result is none or result == verb }
  claim if result is some(new) and verb.is_positive() { new.is_positive() }

  if clauses.auxiliary_of(verb.key) is some(auxiliary) {
    spelling = auxiliary.spelling(agreement)
    return if verb.is_answer and spelling == verb.key { verb } else { Word(spelling) }
  }

  if agreement != :third_singular { return verb }
  base = verbs.find(verb.key, :base) else return if lexicon.is_past(verb.key) { verb } else { none }

  // "Put" may be in either tense.
  if base.past == base.base { none } else { Word(base.third_singular()) }
}

pub fn is_third_singular(word: Word) -> Bool { verbs.has_form(word.key, :third_singular) }

// The phrase follows a form of "be" or "have". This finds "accept" in "read and accept", but not in
// "able to read and accept", and "work" in "18 and work here", but not in "at home or work".
pub fn has_second_verb(phrase: [Word]) -> Bool {
  for at, word in phrase {
    before = key_at(phrase, at - 1)
    if clauses.auxiliary_of(word.key) is some(:be(_) | :modal(_)) { return false }
    if not lexicon.is_base_verb(word.key) { continue }
    if before == "to" { return false }
    is_joined = at > 1 and before is "and" | "or" | "but" | "&" | "and/or" | "then" | "also"
    next = key_at(phrase, at + 1)
    is_verb = not lexicon.is_verb_like_noun(word.key)
      or lexicon.begins_noun_phrase(next)
      or lexicon.place_adverbs.has(next)
    if is_joined
        and is_verb
        and not (lexicon.is_past(word.key) or lexicon.adjectives.has(word.key)) {
      return true
    }
  }

  false
}

// Whether the word after a subject is an unlisted adverb, as in "you probably are".
pub fn hides_verb(word: Word, next: Str) -> Bool {
  next is "am" | "are" | "was" | "were"
    and not (lexicon.is_base_verb(word.key) or lexicon.is_past(word.key))
    and clauses.auxiliary_of(word.key) is none
}
