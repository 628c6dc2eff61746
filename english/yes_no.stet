// Questions that are answered by yes or no.

import ../terms
import ./amounts
import ./clauses { Clause }
import ./declarations
import ./lexicon
import ./verbs
import ./viewpoint { Person }
import ./whichever
import ./words { Word, key_at, set_of }

pub fn statement(question: [Word], is_yes: Bool, person: Person) -> List<Word>? {
  claim if result is some(told) {
    words.negations_among(told) == if is_yes { 0 } else { 1 }
  }

  // A negative question has fallen back already, but a proof can't follow its text into words.
  if question.any(word => words.negation_count(word.text) > 0) { return none }
  if clauses.has_second_question(question) { return none }
  clause = try viewpoint.retold(try clauses.of_inverted(question), person)
  if is_yes {
    return confirmation(clause, whichever.begins_subject(question))
  }

  if whichever.is_in(question) or asks_about_some(question) { none } else { denial(clause) }
}

// A no to "has a parent had cancer" is about every parent, but "a parent has not had cancer" is
// about one. "A visa is not needed" is safe. A question's subject follows its first word.
fn asks_about_some(question: [Word]) -> Bool {
  [_, first, .., last] = question else return false
  if first.key is "a" | "an" {
    return not (last.ends_in("needed") or last.ends_in("required"))
  }

  // A number may be a share, as in "50%" or "two-thirds of".
  amounts.is_number(first.key.trim_suffix("%"))
    or (key_at(question, 2) == "of" and first.has_part(amounts.is_number))
}

// Each of these words has a form for each polarity.
table Indefinite | any_form: Str | some_form: Str | no_form: Str {
  determiner     | "any"         | "some"         | "no"
  one            | "anyone"      | "someone"      | "no one"
  body           | "anybody"     | "somebody"     | "nobody"
  thing          | "anything"    | "something"    | "nothing"
  place          | "anywhere"    | "somewhere"    | "nowhere"
}

fn indefinite_of(key: Str) -> Indefinite? {
  claim if result is some(row) {
    terms.negations_in(row.any_form) == 0
      and terms.negations_in(row.some_form) == 0
      and terms.negations_in(row.no_form) == 1
  }

  Indefinite.all.first_where(row => key == row.any_form or key == row.some_form)
}

fn is_any_form(word: Word) -> Bool { Indefinite.all.any(row => word.key == row.any_form) }

// After one of these, "any" no longer depends on the answer, as in "did you leave without any
// bags".
fn main_part_size(rest: [Word]) -> Size {
  end = rest.find_where(word => {
    lexicon.subordinators.has(word.key)
      or lexicon.question_words.has(word.key)
      or word.key is "before" | "than" | "without"
  })

  end else rest.size
}

// What follows one of the first set is promised, and a clause after one of the second is a fact.
const undertakings = set_of("""
  agree agreed authorise authorize consent consented liability liable promise promised responsibility
  responsible undertake waive willing
  """)

const acknowledgements =
  set_of("accept acknowledge aware certify confirm declare know realise realize understand")

// Where the terms begin that someone is asked to agree to. "Any" may mean "every" there, as in "do
// you agree to pay for any damage", so it can't be swapped with "some".
fn terms_start(phrase: [Word]) -> Size {
  claim result <= phrase.size

  last_verb = phrase.find_last_where(word => clauses.auxiliary_of(word.key) is not none) else 0
  for at, word in phrase {
    next = key_at(phrase, at + 1)
    if undertakings.has(word.key) and next != "with" { return at }

    // The later verb isn't a fact's in "aware of any that are" or "know anyone that has".
    has_object =
      next == "of" or (word.key is "declare" | "know" and indefinite_of(next) is not none)
    has_clause = next == "that" or (at < last_verb and not has_object)
    if acknowledgements.has(word.key) and has_clause { return at }
  }

  phrase.size
}

// Whether an "any" says how much, as in "are you any taller" or "do you smoke any more".
fn has_any_of_degree(clause: Clause, size: Size) -> Bool {
  if key_at(clause.subject, 0) == "there" { return false }
  if clause.auxiliary is :be(_) and key_at(clause.rest, 0) == "any" {
    return key_at(clause.rest, 1) != "of"
  }

  if key_at(clause.rest, size - 2) != "any" { return false }
  last = key_at(clause.rest, size - 1)
  is_object = verbs.find_any(key_at(clause.rest, size - 3))?.objects is some(:required | :up_to_two)
  lexicon.adjectives.has(last) or (last == "more" and not is_object)
}

fn confirmation(take clause: Clause, is_subject_free_choice: Bool) -> List<Word>? {
  claim if result is some(told) and (old clause).is_positive() { words.negations_among(told) == 0 }

  if clause.rest[..clause.verb_position()].find_where(word => word.key == "ever") is some(at) {
    _ = clause.rest.remove(at)
  }

  prove terms.negations_in("already") == 0
  var size = main_part_size(clause.rest)
  if key_at(clause.rest, size - 2) == "at" and key_at(clause.rest, size - 1) == "all" {
    clause.rest.remove_range(size - 2, size)
    size -= 2
  }

  if key_at(clause.rest, size - 1) == "yet" { clause.rest[size - 1] = Word("already") }
  if clause.rest[..size].any(word => word.key == "anymore") { return none }
  if key_at(clause.subject, 0) == "either" or has_any_of_degree(clause, size) { return none }
  if declarations.terms_in(clause.subject + clause.rest[..size]).any(is_any_form) { return none }

  // "Can anyone come?" may ask about someone or about everyone.
  is_free_choice = clause.auxiliary is :modal(_)
  prove if (old clause).is_positive() { clause.is_positive() }
  try use_some(edit clause.subject, is_free_choice or is_subject_free_choice)
  start = terms_start(clause.rest[..size])
  try use_some(edit clause.rest[..start], is_free_choice or clause.subject.any(whichever.is_offer))
  try use_some(edit clause.rest[start..size], true)
  prove if (old clause).is_positive() { clause.is_positive() }
  clause.affirmed()
}

// After "any", these don't ask whether there's some, as in "any day" or "any longer".
const not_amounts = set_of("better day good longer time way worse")

// Changes each "any" to "some", and returns none where that might change the meaning. An answer
// keeps its own "any".
fn use_some(edit phrase: [Word], is_free_choice: Bool) -> ()? {
  claim if words.are_positive(old phrase) { words.are_positive(phrase) }

  offer_at = phrase.find_where(whichever.is_offer) else phrase.size
  for at in 0..phrase.size {
    row = indefinite_of(phrase[at].key) else continue
    if phrase[at].key != row.any_form { continue }
    if is_free_choice or at > offer_at { return none }
    if row == :determiner and not_amounts.has(key_at(phrase, at + 1)) { return none }
    if not phrase[at].is_answer { phrase[at] = Word(row.some_form) }
  }

  ()
}

fn use_any(edit phrase: [Word]) {
  claim if words.are_positive(old phrase) { words.are_positive(phrase) }

  for at in 0..phrase.size {
    if indefinite_of(phrase[at].key) is some(row) { phrase[at] = Word(row.any_form) }
  }
}

const universals = set_of("everybody everyone everything")

fn denial(take clause: Clause) -> List<Word>? {
  require clause.auxiliary != :absent
  claim if result is some(told) and (old clause).is_positive() { words.negations_among(told) == 1 }

  size = terms_start(clause.rest[..main_part_size(clause.rest)])
  use_any(edit clause.rest[..size])

  // "I am not free from any disease" would be taken to mean that I have them all.
  if declarations.freedom_in(clause.subject + clause.rest).any(whichever.is_any) { return none }
  prove if (old clause).is_positive() { clause.is_positive() }
  prove terms.negations_in("none") == 1
  prove terms.negations_in("never") == 1
  prove terms.negations_in("no longer") == 1

  // The negation can replace a word, as in "no one smokes" or "you have never flown".
  first = key_at(clause.subject, 0)
  is_plain = clause.auxiliary is not :modal("must" | "might")
  if is_plain and indefinite_of(first) is some(row) {
    // "No" needs a noun after it, which "any of the details above" doesn't have.
    lacks_noun = row == :determiner and lexicon.prepositions.has(key_at(clause.subject, 1))
    clause.subject[0] = Word(if lacks_noun { "none" } else { row.no_form })
    return clause.affirmed()
  }

  // "Everyone is not ready" would be taken to mean that no one is.
  if lexicon.quantifiers.has(first) or universals.has(first) or indefinite_of(first) is not none {
    return none
  }

  adverb = key_at(clause.rest, 0)
  if adverb is "sometimes" | "occasionally" { return none }
  if is_plain and adverb is "ever" | "still" {
    clause.rest[0] = Word {
      text: if adverb == "ever" { "never" } else { "no longer" },
      key: "never",
    }

    return clause.affirmed()
  }

  clause.denied()
}
