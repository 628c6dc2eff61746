// Guesses whether a "you" is a subject or an object, since its spelling doesn't show it.

import ./clauses
import ./lexicon
import ./pronouns { Role }
import ./verbs
import ./words { Word, key_at, set_of }

// These take an object and then a bare verb, as in "help you pack".
const take_bare_verb = set_of("help helped helping helps let lets letting made make makes making")

// These are followed by a clause with no "that", as in "think you paid".
const reporting_words = set_of("""
  agree believe confirm feel felt hope said say suppose sure that think thought wish
  """)

// These aren't in the verb list, and take two objects, as in "cause you damage".
const unlisted_givers = set_of("""
  cause caused causes causing grant granted granting grants refund refunded refunding refunds
  """)

// Returns none if it could be either.
pub fn of_you(phrase: [Word], at: Size) -> Role? {
  require at < phrase.size

  before = key_at(phrase, at - 1)
  next = key_at(phrase, lexicon.after_adverbs(phrase, at + 1))
  if before is "and" | "or" or key_at(phrase, at + 1) is "both" | "all" | "two" { return none }
  if take_bare_verb.has(before) { return :object }
  opens_clause = reporting_words.has(before)
    or lexicon.subordinators.has(before)
    or lexicon.question_words.has(before)
  is_auxiliary = clauses.auxiliary_of(next) is not none
  is_verb = is_auxiliary or verbs.has_form(next, :base) or lexicon.is_past(next)
  if is_verb and not opens_clause {
    // The verb is another subject's in "the man who called you was rude", and may be after "men".
    if next is "is" | "was" | "has" | "does" { return :object }
    if may_end_a_subject(phrase, at) { return none }
  }

  if is_auxiliary { return :subject }
  if opens_clause {
    return if is_verb or lexicon.is_content(next) { :subject } else { none }
  }

  if not lexicon.is_content(next) and not is_verb { return :object }
  if lexicon.time_adverbs.has(next) or lexicon.place_adverbs.has(next) { return :object }

  // What's left is "send you offers", "the room you booked" or "before you leave".
  follows_verb = (verbs.find_any(before) is not none or unlisted_givers.has(before))
    and not lexicon.is_determiner(key_at(phrase, at - 2))
  takes_object = follows_verb or before is "to" | "for" | "with"
  if is_verb {
    return if takes_object { none } else { :subject }
  }

  if takes_object or lexicon.adjectives.has(next) { :object } else { none }
}

// These can come before a subject too, as in "before you leave" or "when you check in you pay".
const leading_prepositions = set_of("after as before in like on since than till until")

// Whether a "you" may be the last word of "the men behind you" or "the men who called you".
fn may_end_a_subject(phrase: [Word], at: Size) -> Bool {
  before = key_at(phrase, at - 1)
  if lexicon.prepositions.has(before) { return not leading_prepositions.has(before) }

  // In "that book you read", the "that" begins no clause.
  opener = key_at(phrase, at - 2)
  if opener != "who" and (opener != "that" or lexicon.is_verb_like_noun(before)) { return false }
  if verbs.find_any(before) is some(verb) { verb.base != "know" } else { lexicon.is_past(before) }
}
