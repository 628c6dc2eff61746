// Questions that are answered by a phrase, such as those that begin with "what" or "where".

import ./agents
import ./amounts
import ./answers
import ./asks { Ask }
import ./clauses { Agreement, Clause }
import ./copulas
import ./gaps
import ./lexicon
import ./nouns
import ./places
import ./times
import ./verbs
import ./viewpoint { Person }
import ./words { Word, key_at, set_of }

// Returns the statement's text before the answer and after it. The answer itself is only read.
pub fn frame(question: [Word], wording: Str, person: Person) -> (Text, Text)? {
  // One answer can't be placed among a list of choices.
  if question.any(word => word.key is "," | "or") { return none }
  ask = try asks.read(question)
  answer = try answers.phrase(wording)
  clause = try filled(ask, question[ask.size..], answer)
  statement = words.join((try viewpoint.retold(clause, person)).affirmed())
  (before, after) = statement.cut_text(gaps.marker().text)

  // The "my" of an answer can't be changed, and the quotation marks show whose it is.
  quote = if person != :first and viewpoint.mentions_a_party(answer) { "\"" } else { "" }
  (before + quote, quote + (after else panic("the answer has no place")))
}

// Returns the clause that follows the question's opening, with a marker where the answer goes.
fn filled(ask: Ask, remainder: [Word], answer: [Word]) -> Clause? {
  match ask.topic {
    :person => with_noun(ask, remainder, [gaps.marker()], nouns.agreement(answer), answer)
    :thing(noun) if asks_when(noun, remainder) => {
      with_time(ask, remainder, answer, key_at(noun, noun.size - 1) is "time" | "hour" | "age")
    }
    :time => with_time(ask, remainder, answer, false)
    :place => with_place(ask, remainder, answer)
    :thing(noun) =>
      with_noun(ask, remainder, nouns.thing(noun, answer), nouns.agreement(answer), answer)
    :count(noun) => with_count(ask, remainder, noun, answer)
    :amount(noun) =>
      with_noun(ask, remainder, try amounts.amount(noun, answer), :third_singular, answer)
  }
}

fn clause_of(remainder: [Word], subject_size: fn([Word]) -> Int?) -> Clause? {
  if clauses.auxiliary_of(key_at(remainder, 0)) is some(:be(_)) {
    return clauses.with_subject(remainder, try subject_size(remainder[1..]))
  }

  clause = try clauses.of_inverted(remainder)
  if clause.rest.is_empty() { none } else { clause }
}

// Puts a noun phrase where the question lacks one. It has no agreement if it can't be a subject.
fn with_noun(
  ask: Ask,
  remainder: [Word],
  phrase: [Word],
  agreement: Agreement?,
  answer: [Word],
) -> Clause? {
  if ask.preposition is none and agents.lacks_subject(remainder) {
    return agents.clause_with(phrase, try agreement, remainder)
  }

  if ask.preposition is some(preposition) {
    clause = try clause_of(remainder, copulas.subject_size_before_adverbial)
    return inserted(clause, gaps.adverbial(clause), try after(preposition.key, phrase, answer))
  }

  var clause = try clause_of(remainder, copulas.subject_size)
  if gaps.after_stranded(clause) is some(at) { return after_stranded(clause, at, phrase, answer) }
  if key_at(clause.subject, 0) == "there" { clause.agreement = try agreement }
  if gaps.complement(clause) is some(at) { return inserted(clause, at, phrase) }

  // Any verb can take a measure, as in "how many miles do you travel".
  if ask.topic is :person | :thing(_) and main_verb(clause) is some(verb) {
    if verb.objects == :no_object or asks_for_clause(verb.base) { return none }
  }

  inserted(clause, try gaps.object(clause), phrase)
}

fn main_verb(clause: Clause) -> verbs.Verb? {
  verbs.find_any(key_at(clause.rest, gaps.main_verb(clause)))
}

fn after_stranded(take clause: Clause, at: Int, phrase: [Word], answer: [Word]) -> Clause? {
  preposition = clause.rest.remove(at - 1)

  // "What is it like" asks for a description, and not a likeness.
  if preposition.key == "like" and clause.auxiliary is :be(_) { return none }
  inserted(clause, at - 1, try after(preposition.key, phrase, answer))
}

fn with_count(ask: Ask, remainder: [Word], noun: [Word], answer: [Word]) -> Clause? {
  (phrase, agreement) = try amounts.count(noun, answer)
  if ask.preposition is not none { return with_noun(ask, remainder, phrase, agreement, answer) }

  // "There are three people in your party" reads better than "three people are in your party".
  if clauses.auxiliary_of(key_at(remainder, 0)) is some(:be(tense))
      and lexicon.prepositions.has(key_at(remainder, 1)) {
    return Clause {
      subject: [Word("there")],
      agreement,
      auxiliary: :be(tense),
      rest: phrase + remainder[1..],
    }
  }

  // A count of times, or of nights, may say how often or how long, and not what.
  head = amounts.head_of(noun) else noun.size
  unit = key_at(noun, head)
  if (unit == "times" or amounts.is_time_unit(unit)) and not agents.lacks_subject(remainder) {
    clause = try clause_of(remainder, copulas.subject_size_before_adverbial)
    ending = key_at(noun, head + 1)
    if unit == "times" or ending == "ago" {
      return inserted(clause, gaps.adverbial(clause), phrase)
    }

    if ending is "" | "a" | "per" | "each" and not lacks_noun(clause) {
      return inserted(clause, gaps.adverbial(clause), try after("for", phrase, answer))
    }
  }

  with_noun(ask, remainder, phrase, agreement, answer)
}

// Whether a clause is incomplete without a noun, as "you need" and "your stay is" are.
fn lacks_noun(clause: Clause) -> Bool {
  gaps.after_stranded(clause) is not none
    or (clause.rest.is_empty() or key_at(clause.subject, 0) == "there")
    or lacks_object(clause)
}

fn lacks_object(clause: Clause) -> Bool {
  main_verb(clause)?.objects is some(:required | :up_to_two) and gaps.object(clause) is not none
}

// Tells "what day do you leave" from "what day do you prefer" and "what day is it".
fn asks_when(noun: [Word], remainder: [Word]) -> Bool {
  unit = key_at(noun, noun.size - 1)
  if unit is not "time" | "hour" | "age" | "day" | "days" | "date" | "month" | "year" {
    return false
  }

  if agents.lacks_subject(remainder) { return false }
  clause = clause_of(remainder, copulas.subject_size_before_adverbial) else return false
  if gaps.complement(clause) is not none { return unit == "time" and clause.subject[0].key != "it" }
  not (lacks_object(clause) and main_verb(clause) is some(verb) and choosing_verbs.has(verb.base))
}

const choosing_verbs =
  set_of("book choose like mean need pick prefer recommend request say select want")

fn with_time(ask: Ask, remainder: [Word], answer: [Word], asks_for_hour: Bool) -> Clause? {
  var clause = try clause_of(remainder, copulas.subject_size_before_adverbial)
  lead_in = try times.lead_in(answer, asks_for_hour)
  var asked = ask.preposition
  end = clause.main_size()
  if gaps.after_stranded(clause) == end and not gaps.ends_in_particle(clause) {
    asked = clause.rest.remove(end - 1)
  }

  // The answer decides among "at", "on" and "in", but "until" or "by" is a part of the question.
  phrase = if asked is some(word) and word.key is not "at" | "on" | "in" {
    try after(word.key, [gaps.marker()], answer)
  } else {
    words.split(lead_in) + [gaps.marker()]
  }

  inserted(clause, gaps.adverbial(clause), phrase)
}

fn with_place(ask: Ask, remainder: [Word], answer: [Word]) -> Clause? {
  var clause = try clause_of(remainder, copulas.subject_size_before_adverbial)
  var asked = ask.preposition
  if gaps.after_stranded(clause) is some(at)
      and key_at(clause.rest, at - 1) is "from" | "to" | "at" {
    asked = clause.rest.remove(at - 1)
  }

  phrase = if asked is some(word) and word.key != "at" {
    try after(word.key, [gaps.marker()], answer)
  } else {
    words.split(try places.lead_in(answer, main_verb(clause)?.base else "")) + [gaps.marker()]
  }

  inserted(clause, gaps.place(clause), phrase)
}

// The answer to "what do you do" or "what do you think" isn't that verb's object.
fn asks_for_clause(verb: Str) -> Bool { verb is "do" | "think" | "feel" }

// Puts a phrase after a preposition, unless the answer has brought that one itself. Returns none if
// it has brought another, or turns the question down, as "alone" does for "who with".
fn after(preposition: Str, phrase: [Word], answer: [Word]) -> List<Word>? {
  first = key_at(answer, 0)
  if first == preposition { return phrase }
  is_estimate = first is "about" | "around" | "over" | "under" and amounts.quantity_size(answer) > 0
  if (lexicon.prepositions.has(first) and not is_estimate) or first is "alone" | "myself" {
    return none
  }

  [Word(preposition)] + phrase
}

fn inserted(clause: Clause, at: Int, phrase: [Word]) -> Clause {
  Clause { ..clause, rest: clause.rest[..at] + phrase + clause.rest[at..] }
}
