// Questions that are answered by yes or no.

import ../terms
import ./clauses { Clause }
import ./lexicon
import ./viewpoint { Person }
import ./words { Word, key_at, set_of }

pub fn statement(question: [Word], is_yes: Bool, person: Person) -> List<Word>? {
  claim if result is some(told) {
    words.negations_among(told) == if is_yes { 0 } else { 1 }
  }

  // A negative question has fallen back already, but a proof can't follow its text into words.
  if question.any(word => words.negation_count(word.text) > 0) { return none }
  if clauses.has_second_question(question) { return none }
  clause = try viewpoint.retold(try clauses.of_inverted(question), person)
  if is_yes { confirmation(clause) } else { denial(clause) }
}

// Each of these words has a form for each polarity.
table Indefinite | any_form: Str | some_form: Str | no_form: Str {
  determiner     | "any"         | "some"         | "no"
  one            | "anyone"      | "someone"      | "no one"
  body           | "anybody"     | "somebody"     | "nobody"
  thing          | "anything"    | "something"    | "nothing"
  place          | "anywhere"    | "somewhere"    | "nowhere"
}

fn indefinite_of(key: Str) -> Indefinite? {
  claim if result is some(row) {
    terms.negations_in(row.any_form) == 0
      and terms.negations_in(row.some_form) == 0
      and terms.negations_in(row.no_form) == 1
  }

  Indefinite.all.first_where(row => key == row.any_form or key == row.some_form)
}

// After one of these, "any" no longer depends on the answer, as in "did you leave without any
// bags".
fn main_part_size(rest: [Word]) -> Size {
  end = rest.find_where(word => {
    lexicon.subordinators.has(word.key)
      or lexicon.question_words.has(word.key)
      or word.key is "before" | "than" | "without"
  })

  end else rest.size
}

fn confirmation(take clause: Clause) -> List<Word>? {
  claim if result is some(told) and (old clause).is_positive() { words.negations_among(told) == 0 }

  if clause.rest[..clause.verb_position()].find_where(word => word.key == "ever") is some(at) {
    _ = clause.rest.remove(at)
  }

  prove terms.negations_in("already") == 0
  var size = main_part_size(clause.rest)
  if key_at(clause.rest, size - 2) == "at" and key_at(clause.rest, size - 1) == "all" {
    clause.rest.remove_range(size - 2, size)
    size -= 2
  }

  if key_at(clause.rest, size - 1) == "yet" { clause.rest[size - 1] = Word("already") }
  if clause.rest[..size].any(word => word.key == "anymore") { return none }
  if key_at(clause.subject, 0) == "either" { return none }

  // "Can anyone come?" may ask about someone or about everyone.
  is_free_choice = clause.auxiliary is :modal(_)
  prove if (old clause).is_positive() { clause.is_positive() }
  try use_some(edit clause.subject, is_free_choice)
  try use_some(edit clause.rest[..size], is_free_choice)
  prove if (old clause).is_positive() { clause.is_positive() }
  clause.affirmed()
}

// After "any", these don't ask whether there's some, as in "any day" or "any longer".
const not_amounts = set_of("better day good longer time way worse")

// Changes each "any" to "some", and returns none where that might change the meaning.
fn use_some(edit phrase: [Word], is_free_choice: Bool) -> ()? {
  claim if words.are_positive(old phrase) { words.are_positive(phrase) }

  for at in 0..phrase.size {
    row = indefinite_of(phrase[at].key) else continue
    if phrase[at].key != row.any_form { continue }
    if is_free_choice or (row == :determiner and not_amounts.has(key_at(phrase, at + 1))) {
      return none
    }

    phrase[at] = Word(row.some_form)
  }

  ()
}

fn use_any(edit phrase: [Word]) {
  claim if words.are_positive(old phrase) { words.are_positive(phrase) }

  for at in 0..phrase.size {
    if indefinite_of(phrase[at].key) is some(row) { phrase[at] = Word(row.any_form) }
  }
}

const universals = set_of("everybody everyone everything")

fn denial(take clause: Clause) -> List<Word>? {
  require clause.auxiliary != :absent
  claim if result is some(told) and (old clause).is_positive() { words.negations_among(told) == 1 }

  size = main_part_size(clause.rest)
  use_any(edit clause.rest[..size])
  prove if (old clause).is_positive() { clause.is_positive() }
  prove terms.negations_in("none") == 1
  prove terms.negations_in("never") == 1
  prove terms.negations_in("no longer") == 1

  // The negation can replace a word, as in "no one smokes" or "you have never flown".
  first = key_at(clause.subject, 0)
  is_plain = clause.auxiliary is not :modal("must" | "might")
  if is_plain and indefinite_of(first) is some(row) {
    // "No" needs a noun after it, which "any of the details above" doesn't have.
    lacks_noun = row == :determiner and lexicon.prepositions.has(key_at(clause.subject, 1))
    clause.subject[0] = Word(if lacks_noun { "none" } else { row.no_form })
    return clause.affirmed()
  }

  // "Everyone is not ready" would be taken to mean that no one is.
  if lexicon.quantifiers.has(first) or universals.has(first) or indefinite_of(first) is not none {
    return none
  }

  adverb = key_at(clause.rest, 0)
  if adverb is "sometimes" | "occasionally" { return none }
  if is_plain and adverb is "ever" | "still" {
    clause.rest[0] = Word {
      text: if adverb == "ever" { "never" } else { "no longer" },
      key: "never",
    }

    return clause.affirmed()
  }

  clause.denied()
}
