// Reads the words that open a question, such as "with whom" or "which room".

import ./agents
import ./amounts
import ./clauses { Clause }
import ./copulas
import ./gaps
import ./lexicon
import ./verbs
import ./words { Word, key_at }

// What a question asks for. A case's words are those that follow the question word.
pub type Topic =
  | person
  | thing(List<Word>)
  | count(List<Word>)
  | amount(List<Word>)
  | time
  | place
  | duration
  | frequency
  | degree(Word)
  | manner
  | reason

// The remainder is what follows the opening, and begins with a verb.
pub data Ask { preposition: Word?, topic: Topic, remainder: List<Word> } where remainder.size > 0

pub fn read(question: [Word]) -> Ask? {
  has_preposition = lexicon.prepositions.has(key_at(question, 0))
  start = if has_preposition { 1 } else { 0 }
  size = try verb_position(question, start)
  topic = try topic_of(question[start..size])
  preposition: Word? = if has_preposition { question[0] } else { none }
  Ask { preposition, topic, remainder: question[size..] }
}

pub fn Ask.is_for_subject(self) -> Bool {
  @preposition is none and (agents.lacks_subject(@remainder) or @has_noun_as_verb())
}

// Tells "how many cars are parking" and "who is parking" from "how much is parking", "who is
// parking for" and "what are parking fees".
fn Ask.has_noun_as_verb(self) -> Bool {
  verb = key_at(@remainder, 0)
  word = key_at(@remainder, 1)
  if clauses.auxiliary_of(verb) is not some(:be(_))
      or not (word.ends_with("ing") and lexicon.is_verb_like_noun(word))
      or gaps.strandable.has(key_at(@remainder, @remainder.size - 1)) {
    return false
  }

  // By itself, the noun would take "is".
  is_plural = verb is "are" | "were"
  may_go_on = @remainder.get(2) is some(next) and may_continue_noun(next)
  match @topic {
    :person => not may_go_on
    :thing(noun) if lexicon.is_person_noun(key_at(noun, noun.size - 1)) => not may_go_on
    :thing(_) => is_plural and not may_go_on
    :count(noun) => is_plural and not (may_go_on and amounts.is_unit(key_at(noun, 0)))
    else => false
  }
}

fn may_continue_noun(word: Word) -> Bool {
  word.key == "and"
    or (lexicon.is_content(word.key)
      and not word.is_label()
      and not gaps.begins_adverbial(word.key))
}

// Reads the remainder as a clause that a noun would complete.
pub fn Ask.clause_before_noun(self) -> Clause? {
  // Nothing tells "who has a car parked" from "who has a doctor seen".
  if @may_be_for_owner() { none } else { clause_of(@remainder, copulas.subject_size) }
}

fn Ask.may_be_for_owner(self) -> Bool {
  @preposition is none
    and @topic is not :thing([]) | :amount(_)
    and not (@topic is :count(_) and key_at(@remainder, 0) == "has")
    and clauses.auxiliary_of(key_at(@remainder, 0)) is some(:have(_))
    and key_at(@remainder, 1) is "a" | "an"
}

// Reads the remainder as a clause that a time, a place or the like would complete.
pub fn Ask.clause_before_adverbial(self) -> Clause? {
  clause_of(@remainder, copulas.subject_size_before_adverbial)
}

fn clause_of(remainder: [Word], subject_size: fn([Word]) -> Size?) -> Clause? {
  if clauses.auxiliary_of(key_at(remainder, 0)) is some(:be(_)) {
    if agents.lacks_subject(remainder) { return none }
    return clauses.with_subject(remainder, try subject_size(remainder[1..]))
  }

  clause = try clauses.of_inverted(remainder)
  if clause.rest.is_empty() { none } else { clause }
}

// The position of the verb that ends the opening, whose question word is at start.
fn verb_position(question: [Word], start: Size) -> Size? {
  claim if result is some(at) { start < at < question.size }

  has_auxiliary = question.any(word => clauses.auxiliary_of(word.key) is not none)
  for at in start + 1..question.size {
    key = question[at].key
    if clauses.auxiliary_of(key) is not none { return at }
    if is_finite_verb(question, at, at == start + 1, has_auxiliary) { return at }
  }

  none
}

// Tells "which guest stayed" and "what helps you" from "which used car" and "what books".
fn is_finite_verb(question: [Word], at: Size, is_first: Bool, has_auxiliary: Bool) -> Bool {
  require 0 < at < question.size

  key = question[at].key
  before = question[at - 1].key
  if lexicon.is_determiner(before) or lexicon.prepositions.has(before) { return false }
  shows_past = verbs.has_form(key, :past) or (key.ends_with("ed") and lexicon.is_participle(key))
  is_present = verbs.has_form(key, :third_singular) or (not is_first and verbs.has_form(key, :base))
  if before == "who" { return shows_past or is_present }
  if has_auxiliary or not (shows_past or is_present) { return false }
  next = key_at(question, at + 1)
  not lexicon.is_content(next) or not (is_first or verbs.find_any(next) is not none)
}

fn topic_of(opening: [Word]) -> Topic? {
  require not opening.is_empty()

  if opening[0].key == "how" { return topic_after_how(opening[1..]) }
  tail = opening[1..]
  if not is_noun_phrase(tail) { return none }
  match opening[0].key {
    "who" | "whom" if tail.is_empty() => :person
    "when" if tail.is_empty() => :time
    "where" if tail.is_empty() => :place
    "why" if tail.is_empty() => :reason
    "what" | "which" => :thing(tail)
    else => none
  }
}

fn topic_after_how(tail: [Word]) -> Topic? {
  match tail.map(word => word.key[..]) {
    [] => :manner
    ["many", ..] if is_noun_phrase(tail[1..]) => :count(tail[1..])
    ["much", ..] if is_noun_phrase(tail[1..]) => :amount(tail[1..])
    ["soon"] | ["long", "ago"] => :time
    ["long"] => :duration
    ["often"] | ["frequently"] => :frequency
    [adjective] if lexicon.is_content(adjective) and adjective != "come" => :degree(tail[0])
    else => none
  }
}

// Refuses "guest said breakfast" in "which guest said breakfast was late".
fn is_noun_phrase(phrase: [Word]) -> Bool {
  for at, word in phrase {
    follows_link = is_link(key_at(phrase, at - 1))
    if is_link(word.key) or (follows_link and lexicon.is_determiner(word.key)) { continue }
    if follows_link and word.key is "it" | "them" { continue }
    if not lexicon.is_content(word.key) { return false }
    if at > 0 and not follows_link and is_only_verb(word.key) { return false }
  }

  true
}

// As in "kind of room" or "days a week".
fn is_link(key: Str) -> Bool { key is "of" | "in" | "per" | "a" | "each" }

fn is_only_verb(key: Str) -> Bool {
  verbs.find_any(key) is some(verb)
    and not verbs.has_form(key, :gerund)
    and (key == verb.past and key != verb.base or not lexicon.is_verb_like_noun(verb.base))
}
