// Notices a question word's "'s" that may stand for "has". "Who's paid" may be "who is paid" or
// "who has paid".

import ./gaps
import ./lexicon
import ./verbs
import ./words { Word, key_at }

// The phrase is the words after a contraction such as "what's", whose stem is "what".
pub fn may_be_has(stem: Str, phrase: [Word]) -> Bool {
  asks_for_noun = stem is "what" | "who"
  if asks_for_noun and lexicon.is_participle(key_at(phrase, lexicon.after_adverbs(phrase, 0))) {
    return true
  }

  // Only a short subject is looked past, since "the number of hours worked" is all one.
  first = key_at(phrase, 0)
  at = lexicon.after_adverbs(phrase, if lexicon.is_determiner(first) { 2 } else { 1 })
  participle = key_at(phrase, at)
  if not lexicon.is_participle(participle) { return false }
  if participle is "been" | "got" | "had" { return true }

  // "What's the amount paid" has no verb after its subject.
  if asks_for_noun and first == "the" and not lexicon.is_person_noun(key_at(phrase, 1)) {
    return false
  }

  // An object rules out the passive, and a noun is described, as in "your child's left eye".
  next = key_at(phrase, at + 1)
  if lexicon.begins_noun_phrase(next) or lexicon.object_pronouns.has(next) { return true }
  if not gaps.begins_adverbial(next) { return false }
  has_passive = participle != "left" and verbs.find_any(participle)?.objects != some(:no_object)
  lacks_object = asks_for_noun
    and participle is not "called" | "named"
    and not gaps.strandable.has(key_at(phrase, phrase.size - 1))
  lacks_object or not has_passive
}
