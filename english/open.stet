// Questions that are answered by a phrase, such as those that begin with "what" or "where".

import ./amounts
import ./answers
import ./asks { Ask }
import ./clauses { Clause }
import ./degrees
import ./gaps
import ./lexicon
import ./manners
import ./nouns
import ./parties
import ./places
import ./pronouns { Person }
import ./slots { Frame }
import ./times
import ./viewpoint
import ./words { Word, key_at }

// Returns the statement's text around the answer. The answer itself is only read.
pub fn frame(question: [Word], wording: Str, person: Person) -> Frame? {
  // One answer can't be placed among a list of choices.
  if question.any(word => word.key is "," | "or") { return none }
  if clauses.has_second_question(question) { return none }
  ask = try asks.read(question)
  answer = try answers.usable_words(wording)
  if answers.is_clause(answer) and ask.topic != :reason { return none }
  asks_for_event = ask.is_for_subject() and question.any(word => word.key == "happened")
  if asks_for_event and answers.may_be_clause(answer) { return none }
  clause = with_one_on(try filled(ask, answer), answer)
  if words.negation_count(wording) > 0 and says_too_much(clause, answer) { return none }
  around = slots.frame_of((try viewpoint.retold(clause, person)).affirmed()) else never
  if not parties.needs_quoting(answer, person) { return around }
  Frame { before: around.before + "\"", after: "\"" + around.after }
}

// "Nobody must sign" would forbid what "nobody" only excused, and "everyone never comes" is
// unclear.
fn says_too_much(clause: Clause, answer: [Word]) -> Bool {
  first = key_at(clause.subject, 0)
  is_general = lexicon.quantifiers.has(first) or lexicon.indefinite_persons.has(first)
  clause.auxiliary is :modal("must" | "might") or (is_general and key_at(answer, 0) == "never")
}

// "The show is on" and "on Friday" share their "on". Another verb needs its own, as in "you put it
// on on Monday".
fn with_one_on(take clause: Clause, answer: [Word]) -> Clause {
  claim if slots.is_filled(old clause) { slots.is_filled(result) }

  answer_at = clause.rest.find_where(word => word.is_answer) else return clause
  is_in_answer = key_at(answer, 0) == "on"
  if not (is_in_answer or key_at(clause.rest, answer_at - 1) == "on") { return clause }
  at = answer_at - if is_in_answer { 1 } else { 2 }
  if key_at(clause.rest, at) == "on" and gaps.goes_with_be(clause, at) {
    _ = clause.rest.remove(at)
  }

  clause
}

// Returns the clause that follows the question's opening, with a marker where the answer goes.
fn filled(ask: Ask, answer: [Word]) -> Clause? {
  claim if result is some(done) { slots.is_filled(done) }

  match ask.topic {
    :person => nouns.filled(ask, [slots.marker()], nouns.agreement(answer), answer)
    :thing(noun) if times.asks_when(ask, noun) => times.filled(ask, answer)
    :thing(noun) =>
      nouns.filled(ask, try nouns.thing(noun, answer), nouns.agreement(answer), answer)
    :count(noun) => amounts.filled_with_count(ask, noun, answer)
    :amount(noun) => nouns.filled(ask, try amounts.amount(noun, answer), :third_singular, answer)
    :time => times.filled(ask, answer)
    :place => places.filled(ask, answer)
    :duration => degrees.filled_with_duration(ask, answer)
    :frequency => degrees.filled_with_frequency(ask, answer)
    :degree(adjective) => degrees.filled_with_degree(ask, adjective, answer)
    :manner => manners.filled_with_manner(ask, answer)
    :reason => manners.filled_with_reason(ask, answer)
  }
}
