// Notices a word in "-ing" that may be the end of a question's subject or the verb after it.
// Nothing tells "what is your child reading" from "what is your meter reading".

import ./lexicon
import ./subjects
import ./verbs
import ./words { Word, key_at, set_of }

// The phrase is the words after a form of "be", of which `size` were found to be the subject.
pub fn has_noun_or_verb(phrase: [Word], size: Size) -> Bool {
  // "Is anyone reading" has one reading, and "is this your hotel booking" has its subject already.
  if size == 1 and is_pronoun(key_at(phrase, 0)) { return false }

  // "Is the owner of the car booking a room", though not "what is the date of your hotel booking".
  if is_noun_or_verb_at(phrase, size - 1) and size < phrase.size and is_noun_at(phrase, size - 2) {
    return true
  }

  run = subjects.run_at(phrase, 0) else return false
  if lexicon.adverbs.has(key_at(phrase, run.end)) { return is_noun_or_verb_at(phrase, run.end + 1) }

  at = run.end - 1
  if not (is_noun_or_verb_at(phrase, at) and is_noun_at(phrase, at - 1)) { return false }

  // Past the subject, it's a part of what's said, as in "is the hotel offering valet parking". But
  // a name may still be the subject's, as in "is your son Tom reading".
  at <= size or (phrase[size].is_label() and not phrase[at].is_label())
}

fn is_pronoun(key: Str) -> Bool {
  lexicon.subject_pronouns.has(key)
    or lexicon.demonstratives.has(key)
    or lexicon.indefinite_persons.has(key)
    or key == "there"
}

// Another word after it is taken to settle which it is, as in "is your hotel booking confirmed".
fn is_noun_or_verb_at(phrase: [Word], at: Int) -> Bool {
  key = (phrase.get(at) else return false).key
  lexicon.is_verb_like_noun(key)
    and verbs.has_form(key, :gerund)
    and (at == phrase.size - 1 or lexicon.begins_noun_phrase(key_at(phrase, at + 1)))
}

// The lexicon doesn't list these as modifiers, but they're no subject in "your latest reading".
const never_nouns = set_of("""
  actual earliest entire exact existing fifth highest ideal initial latest lowest maximum minimum
  nearest normal ongoing online original outstanding overall pending quarterly recent regular
  remaining typical upcoming yearly
  """)

fn is_noun_at(phrase: [Word], at: Int) -> Bool {
  word = phrase.get(at) else return false

  // "Room 12" can be a subject, but not "your 2026".
  if words.is_figure(word.key) { return lexicon.is_content(key_at(phrase, at - 1)) }

  // "Fred" only looks like a participle.
  if at == 0 and word.is_label() and word.key.ends_with("ed") { return true }
  lexicon.is_content(word.key) and not (lexicon.is_modifier(word.key) or never_nouns.has(word.key))
}
