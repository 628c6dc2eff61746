// The rules on "any", "anyone" and the like. Such a word usually asks whether there's some, so a
// yes turns it into "some", and a no turns "some" into "any". But it may also mean "whichever" or
// "every". The words can't always settle which, so the rules are simple ones that go by spelling.

import ../terms
import ./clauses { Clause }
import ./lexicon
import ./verbs
import ./words { Word, key_at, set_of }

// Each of these words has a form for each polarity.
table Indefinite | any_form: Str | some_form: Str | no_form: Str {
  determiner     | "any"         | "some"         | "no"
  one            | "anyone"      | "someone"      | "no one"
  body           | "anybody"     | "somebody"     | "nobody"
  thing          | "anything"    | "something"    | "nothing"
  place          | "anywhere"    | "somewhere"    | "nowhere"
}

fn indefinite_of(key: Str) -> Indefinite? {
  claim if result is some(row) {
    terms.negations_in(row.any_form) == 0
      and terms.negations_in(row.some_form) == 0
      and terms.negations_in(row.no_form) == 1
  }

  Indefinite.all.first_where(row => key == row.any_form or key == row.some_form)
}

pub fn is_indefinite(key: Str) -> Bool { indefinite_of(key) is not none }

// A yes can only mislead by a word that it changes, and it changes just those in the table. A no
// also misleads by one that it leaves alone, such as "anytime", "anyone's" or "any/all". So a yes
// is refused for a word that passes the first test, and a no for one that passes the wider second.
fn is_changed_by_yes(word: Word) -> Bool { Indefinite.all.any(row => word.key == row.any_form) }
fn has_any_in_it(word: Word) -> Bool { word.has_part(part => any_words.has(part)) }

const any_words = set_of("any anybody anyone anything anytime anywhere")

// Only the main part of a clause's rest is reworded. After it, "any" no longer depends on the
// answer, as in "did you leave without any bags".
pub fn main_part_size(rest: [Word]) -> Size {
  end = rest.find_where(word => {
    lexicon.subordinators.has(word.key)
      or lexicon.question_words.has(word.key)
      or word.key is "before" | "than" | "without"
  })

  end else rest.size
}

// Whether a yes would change an "any" that may not ask whether there's some. The size is that of
// the clause's main part.
pub fn yes_would_mislead(question: [Word], clause: Clause, size: Size) -> Bool {
  require size <= clause.rest.size

  main = clause.rest[..size]
  if has_any_of_degree(clause, size) { return true }
  if not (clause.subject.any(is_changed_by_yes) or main.any(is_changed_by_yes)) { return false }

  // "Can anyone come?" may ask about someone or about everyone.
  if clause.auxiliary is :modal(_) { return true }
  reworded = clause.subject + main
  declaration_in(reworded).any(is_changed_by_yes)
    or (clause.subject.any(is_changed_by_yes) and offers_subject(question))
    or offer_in(reworded).any(is_changed_by_yes)
    or has_any_of_no_amount(reworded)
    or promise_in(main).any(is_changed_by_yes)
}

// Whether an "any" may mean "whichever", so that a no only rules out some.
pub fn may_mean_whichever(question: [Word]) -> Bool {
  offers_subject(question) or offer_in(question).any(has_any_in_it)
}

// "I am not free from any disease" would be taken to mean that I have them all.
pub fn is_free_from_any(clause: Clause) -> Bool {
  freedom_in(clause.subject + clause.rest).any(has_any_in_it)
}

// Rewords a phrase for a yes. An answer keeps its own "any".
pub fn use_some(edit phrase: [Word]) {
  claim if words.are_positive(old phrase) { words.are_positive(phrase) }

  for at in 0..phrase.size {
    row = indefinite_of(phrase[at].key) else continue
    if phrase[at].key == row.any_form and not phrase[at].is_answer {
      phrase[at] = Word(row.some_form)
    }
  }
}

// Rewords a clause's rest for a no. A promise keeps its "some", though a declaration doesn't.
pub fn use_any(edit rest: [Word]) {
  claim if words.are_positive(old rest) { words.are_positive(rest) }

  size = main_part_size(rest)
  for at in 0..size - promise_in(rest[..size]).size {
    if indefinite_of(rest[at].key) is some(row) { rest[at] = Word(row.any_form) }
  }
}

// The negation that can replace a subject's first word, as "no one" replaces "anyone".
pub fn negation_for(subject: [Word]) -> Word? {
  claim if result is some(word) { subject.size > 0 and terms.negations_in(word.text) == 1 }

  prove terms.negations_in("none") == 1
  row = try indefinite_of(key_at(subject, 0))

  // "No" needs a noun after it, which "any of the details above" doesn't have.
  lacks_noun = row == :determiner and lexicon.prepositions.has(key_at(subject, 1))
  Word(if lacks_noun { "none" } else { row.no_form })
}

// An offer, a promise, a declaration and a freedom each run from their opening word to the end of
// a phrase. This returns those words, which are none at all if nothing opens them.
fn from_opening(phrase: [Word], opens: fn(Size, Word) -> Bool) -> [Word] {
  claim result.size <= phrase.size

  for at, word in phrase {
    if opens(at, word) { return phrase[at..] }
  }

  phrase[..0]
}

const offering_words = set_of("""
  able accept accepted accepting accepts available can could happy may willing
  """)

// In an offer, "any" may mean "whichever", as in "can you work any shift".
fn offer_in(phrase: [Word]) -> [Word] {
  from_opening(phrase, (_, word) => word.has_part(part => offering_words.has(part)))
}

const approvals = set_of("acceptable fine ok okay")

// So it may in "is any time OK". A yes-or-no question's subject follows its first word.
fn offers_subject(question: [Word]) -> Bool {
  [_, first, .., last] = question else return false
  has_any_in_it(first) and (last.key == "o.k." or last.has_part(part => approvals.has(part)))
}

// What follows one of the first set is promised, and a clause after one of the second is a fact.
const undertakings = set_of("""
  agree agreed authorise authorize consent consented liability liable promise promised responsibility
  responsible undertake waive willing
  """)

const acknowledgements =
  set_of("accept acknowledge aware certify confirm declare know realise realize understand")

// In what someone is asked to agree to, "any" may mean "every", as in "do you agree to pay for any
// damage". Only a whole word opens it.
fn promise_in(phrase: [Word]) -> [Word] {
  claim result.size <= phrase.size

  last_verb = phrase.find_last_where(word => clauses.auxiliary_of(word.key) is not none) else 0
  from_opening(phrase, (at, word) => {
    next = key_at(phrase, at + 1)
    if undertakings.has(word.key) { return next != "with" }
    if not acknowledgements.has(word.key) { return false }

    // The later verb isn't a fact's in "aware of any that are" or "know anyone that has".
    has_object = next == "of" or (word.key is "declare" | "know" and is_indefinite(next))
    next == "that" or (at < last_verb and not has_object)
  })
}

const declaring_words = set_of("deny guarantee pledge release swear")

// In a declaration, "any" means "every", as in "do you deny any wrongdoing". A part of a word opens
// one too, as in "admit/deny", and so does a noun such as "the guarantee".
fn declaration_in(phrase: [Word]) -> [Word] {
  from_opening(phrase, (at, word) => {
    word.has_part(part => declaring_words.has(part))
      or has_pair(phrase, at, "commit", "to")
      or opens_freedom(phrase, at)
  })
}

// A freedom is the declaration that follows "free from" or "free of".
fn freedom_in(phrase: [Word]) -> [Word] {
  from_opening(phrase, (at, _) => opens_freedom(phrase, at))
}

fn opens_freedom(phrase: [Word], at: Size) -> Bool {
  has_pair(phrase, at, "free", "from") or has_pair(phrase, at, "free", "of")
}

fn has_pair(phrase: [Word], at: Size, first: Str, second: Str) -> Bool {
  some([word, next]) = phrase.slice(at, at + 2) else return false
  word.ends_in(first) and next.has_part(part => part == second)
}

const not_amounts = set_of("better day good longer time way worse")

// As in "any day" or "any longer".
fn has_any_of_no_amount(phrase: [Word]) -> Bool {
  for at, word in phrase {
    if word.key == "any" and not_amounts.has(key_at(phrase, at + 1)) { return true }
  }

  false
}

// Whether an "any" says how much, as in "are you any taller" or "do you smoke any more".
fn has_any_of_degree(clause: Clause, size: Size) -> Bool {
  if key_at(clause.subject, 0) == "there" { return false }
  if clause.auxiliary is :be(_) and key_at(clause.rest, 0) == "any" {
    return key_at(clause.rest, 1) != "of"
  }

  if key_at(clause.rest, size - 2) != "any" { return false }
  last = key_at(clause.rest, size - 1)
  is_object = verbs.find_any(key_at(clause.rest, size - 3))?.objects is some(:required | :up_to_two)
  lexicon.adjectives.has(last) or (last == "more" and not is_object)
}
