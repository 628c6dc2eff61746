// Questions that are answered by a phrase, such as those that begin with "what" or "where".

import ./agents
import ./answers
import ./asks { Ask }
import ./clauses { Clause }
import ./copulas
import ./gaps
import ./lexicon
import ./nouns
import ./verbs
import ./viewpoint { Person }
import ./words { Word, key_at }

// Returns the statement's text before the answer and after it. The answer itself is only read.
pub fn frame(question: [Word], wording: Str, person: Person) -> (Text, Text)? {
  // One answer can't be placed among a list of choices.
  if question.any(word => word.key is "," | "or") { return none }
  ask = try asks.read(question)
  answer = try answers.phrase(wording)
  clause = try filled(ask, question[ask.size..], answer)
  statement = words.join((try viewpoint.retold(clause, person)).affirmed())
  (before, after) = statement.cut_text(gaps.marker().text)

  // The "my" of an answer can't be changed, and the quotation marks show whose it is.
  quote = if person != :first and viewpoint.mentions_a_party(answer) { "\"" } else { "" }
  (before + quote, quote + (after else panic("the answer has no place")))
}

// Returns the clause that follows the question's opening, with a marker where the answer goes.
fn filled(ask: Ask, remainder: [Word], answer: [Word]) -> Clause? {
  match ask.topic {
    :person => with_noun(ask, remainder, [gaps.marker()], answer)
    :thing(noun) => with_noun(ask, remainder, nouns.thing(noun, answer), answer)
  }
}

fn clause_of(remainder: [Word]) -> Clause? {
  if clauses.auxiliary_of(key_at(remainder, 0)) is some(:be(_)) {
    return clauses.with_subject(remainder, try copulas.subject_size(remainder[1..]))
  }

  clause = try clauses.of_inverted(remainder)
  if clause.rest.is_empty() { none } else { clause }
}

// Puts a noun phrase where the question lacks one.
fn with_noun(ask: Ask, remainder: [Word], phrase: [Word], answer: [Word]) -> Clause? {
  if ask.preposition is none and agents.lacks_subject(remainder) {
    return agents.clause_with(phrase, try nouns.agreement(answer), remainder)
  }

  clause = try clause_of(remainder)
  if ask.preposition is some(preposition) {
    return inserted(clause, clause.main_size(), try after(preposition.key, phrase, answer))
  }

  if gaps.after_stranded(clause) is some(at) {
    // "What is it like" asks for a description, and not a likeness.
    preposition = clause.rest[at - 1].key
    if preposition == "like" and clause.auxiliary is :be(_) { return none }
    var shortened = copy clause
    _ = shortened.rest.remove(at - 1)
    return inserted(shortened, at - 1, try after(preposition, phrase, answer))
  }

  if gaps.complement(clause) is some(at) { return inserted(clause, at, phrase) }
  verb = verbs.find_any(key_at(clause.rest, gaps.main_verb(clause)))
  if verb is some(known) and (known.objects == :no_object or asks_for_clause(known.base)) {
    return none
  }

  inserted(clause, try gaps.object(clause), phrase)
}

// The answer to "what do you do" or "what do you think" isn't that verb's object.
fn asks_for_clause(verb: Str) -> Bool { verb is "do" | "think" | "feel" }

// Puts a phrase after a preposition, unless the answer has brought that one itself. Returns none if
// it has brought another, or turns the question down, as "alone" does for "who with".
fn after(preposition: Str, phrase: [Word], answer: [Word]) -> List<Word>? {
  first = key_at(answer, 0)
  if first == preposition { return phrase }
  if lexicon.prepositions.has(first) or first is "alone" | "myself" { return none }
  [Word(preposition)] + phrase
}

fn inserted(clause: Clause, at: Int, phrase: [Word]) -> Clause {
  Clause { ..clause, rest: clause.rest[..at] + phrase + clause.rest[at..] }
}
