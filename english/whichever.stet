// Finds an "any" that may mean "whichever", as in "can you work any shift". A yes then allows them
// all, and a no only rules out some. The words can't always settle it, so the rule is a simple one.

import ./words { Word, set_of }

const any_words = set_of("any anybody anyone anything anytime anywhere")
const offering_words = set_of("""
  able accept accepted accepting accepts available can could happy may willing
  """)

const approvals = set_of("acceptable fine ok okay")

// Whether every "any" after this word may mean "whichever".
pub fn is_offer(word: Word) -> Bool { word.has_part(part => offering_words.has(part)) }

// As in "is any time OK". A yes-or-no question's subject follows its first word.
pub fn begins_subject(question: [Word]) -> Bool {
  [_, first, .., last] = question else return false
  is_any(first) and (last.key == "o.k." or last.has_part(part => approvals.has(part)))
}

pub fn is_in(question: [Word]) -> Bool {
  begins_subject(question)
    or (question.find_where(is_offer) is some(at) and question[at..].any(is_any))
}

pub fn is_any(word: Word) -> Bool { word.has_part(part => any_words.has(part)) }
