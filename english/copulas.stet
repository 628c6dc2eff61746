// Finds the subject after the "is" of an open question. Unlike in a yes-or-no question, there may
// be nothing after it, as in "what is your date of birth".

import ./gaps
import ./lexicon
import ./subjects
import ./verbs
import ./words { Word, key_at }

// Returns how many of these words are the subject, where the question asks for a noun.
pub fn subject_size(phrase: [Word]) -> Size? {
  predicate_at = subjects.size_in(phrase, :predicate)
  if predicate_at == 1 and not lexicon.is_content(phrase[0].key) { return 1 }
  if predicate_at == 1 and phrase[0].key == "there" { return 1 }
  run = try subjects.run_at(phrase, 0)
  is_stranded = gaps.strandable.has(key_at(phrase, phrase.size - 1))
  if predicate_at is some(at) and at <= run.end {
    key = key_at(phrase, at)
    if is_stranded or key is "called" | "named" or verbs.has_form(key, :gerund) { return at }

    // Nothing tells "what is your son juggling" from "what is your job listing".
    if lexicon.is_gerund(key) or lexicon.adverbs.has(key) or key == "being" { return none }
  }

  // Nothing tells "who is the owner of the car visiting" from "who is the owner of the car driving
  // the van". After a noun such as "name" or "number", only the second reading is likely.
  if predicate_at is some(at)
      and verbs.has_form(key_at(phrase, at), :gerund)
      and lexicon.is_person_noun(key_at(phrase, run.end - 1)) {
    return none
  }

  if is_stranded and run.end == phrase.size - 1 { run.end } else { phrase.size }
}

// The same, where the question asks when, where or how, as in "when is the pool open".
pub fn subject_size_before_adverbial(phrase: [Word]) -> Size? {
  if subjects.size_in(phrase, :predicate) is some(size) { return size }
  _ = try subjects.run_at(phrase, 0)
  if key_at(phrase, phrase.size - 2) == "check" and key_at(phrase, phrase.size - 1) == "in" {
    return phrase.size
  }

  if gaps.strandable.has(key_at(phrase, phrase.size - 1)) { phrase.size - 1 } else { phrase.size }
}
