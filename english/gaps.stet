// Finds where in a clause the answer belongs. Every position here is one in the clause's rest.

import ./clauses { Clause }
import ./lexicon
import ./times
import ./verbs
import ./words { Word, key_at, set_of }

// These pass the question on to another verb, as in "what do you want to eat".
const linking_verbs = set_of("""
  able agree agreed allowed expect expecting going have hope hoping intend intending like love need
  plan planned planning prefer supposed try trying want wanted willing wish
  """)

// Returns the position of the last verb in a chain such as "be planning to bring".
pub fn main_verb(clause: Clause) -> Int {
  var at = clause.verb_position()
  if has_some_left(clause) { return at }
  while at < clause.rest.size {
    decreases clause.rest.size - at

    key = key_at(clause.rest, at)
    next = key_at(clause.rest, at + 1)
    to_at = if lexicon.object_pronouns.has(next) { at + 2 } else { at + 1 }
    if passes_to(key, next) {
      at += 1
    } else if linking_verbs.has(key)
        and key_at(clause.rest, to_at) == "to"
        and is_infinitive(key, key_at(clause.rest, to_at + 1)) {
      at = to_at + 1
    } else {
      break
    }
  }

  at
}

// "Have" is the main verb of "what do you have left", but not of "will you have left the hotel".
fn has_some_left(clause: Clause) -> Bool {
  at = clause.verb_position()
  clause.auxiliary is :do(_) | :modal("will")
    and key_at(clause.rest, at) == "have"
    and key_at(clause.rest, at + 1) is "left" | "remaining"
    and not lexicon.begins_noun_phrase(key_at(clause.rest, at + 2))
}

// Any word may be a verb after "want to", but not after "going to" or "prefer to".
fn is_infinitive(linking_verb: Str, key: Str) -> Bool {
  lexicon.is_base_verb(key) or (lexicon.is_content(key) and linking_verb is not "going" | "prefer")
}

fn passes_to(verb: Str, next: Str) -> Bool {
  match verb {
    "be" | "been" | "being" => {
      lexicon.is_gerund(next) or lexicon.is_participle(next) or linking_verbs.has(next)
    }
    "have" => verbs.has_form(next, :participle) and not lexicon.is_base_verb(next) or next == "been"
    "like" | "love" | "enjoy" | "prefer" => verbs.has_form(next, :gerund)
    else => false
  }
}

pub const strandable = set_of("about at by for from in into like of on through to under until with")

// The "in" or "on" after one of these may need no object, as in "what time do you check in".
const phrasal_verbs = set_of("check come get log move sign turn")

pub fn ends_in_phrasal_verb(clause: Clause) -> Bool {
  end = clause.main_size()
  key_at(clause.rest, end - 1) is "in" | "on"
    and verbs.find_any(key_at(clause.rest, main_verb(clause))) is some(verb)
    and phrasal_verbs.has(verb.base)
}

// Returns the position after a preposition that has no object, as in "who did you go with".
pub fn after_stranded(clause: Clause) -> Int? {
  rest = clause.rest
  verb_at = main_verb(clause)

  // An adverb may follow it, as in "where are you from originally", but not in "for now".
  size = clause.main_size()
  last = key_at(rest, size - 1)
  end = if lexicon.adverbs.has(last) and last.ends_with("ly") { size - 1 } else { size }
  if (end - 1 > verb_at or clause.auxiliary is :be(_)) and strandable.has(key_at(rest, end - 1)) {
    return end
  }

  // "Who did you speak to yesterday", but not "what did you buy for tomorrow".
  preposition = key_at(rest, verb_at + 1)
  next = key_at(rest, verb_at + 2)
  if not strandable.has(preposition) { return none }
  if not (lexicon.prepositions.has(next) or begins_time(next)) { return none }
  is_stranded = match verbs.find_any(key_at(rest, verb_at))?.objects else :optional {
    :no_object => preposition != "for" or not begins_time(next)
    :optional => preposition is "to" | "with" | "about"
    :required | :up_to_two => false
  }

  if is_stranded { verb_at + 2 } else { none }
}

pub fn begins_time(key: Str) -> Bool {
  lexicon.time_adverbs.has(key) or key is "each" | "every" | "last" | "next"
}

pub fn is_particle(key: Str) -> Bool { key is "away" | "back" | "down" | "off" | "out" | "up" }

// Whether a word begins something that isn't the verb's object.
pub fn begins_adverbial(key: Str) -> Bool {
  key is "" | "most" | "best" | "first" | "daily" | "weekly" | "monthly" | "home"
    or begins_time(key)
    or lexicon.prepositions.has(key)
    or lexicon.subordinators.has(key)
    or lexicon.place_adverbs.has(key)
    or lexicon.adverbs.has(key)
}

// Returns the position after a form of "be" that has nothing to say of its subject.
pub fn complement(clause: Clause) -> Int? {
  claim if result is some(at) { 0 <= at <= clause.rest.size }

  verb_at = main_verb(clause)
  if key_at(clause.rest, verb_at) is "be" | "been" {
    if begins_adverbial(key_at(clause.rest, verb_at + 1)) { verb_at + 1 } else { none }
  } else if clause.auxiliary is :be(_) and begins_adverbial(key_at(clause.rest, verb_at)) {
    verb_at
  } else {
    none
  }
}

// Whether "be" is the main verb, and the word at this position is no other verb's, as the "on" of
// "is it safe to turn it on" is.
pub fn goes_with_be(clause: Clause, at: Size) -> Bool {
  require at <= clause.rest.size

  is_be = clause.auxiliary is :be(_) or is_be_form(key_at(clause.rest, main_verb(clause)))
  start = if clause.rest[..at].find_last_where(word => is_be_form(word.key)) is some(be_at) {
    be_at + 1
  } else {
    0
  }

  // Straight after "be", a word such as "meeting" is a verb.
  between = clause.rest[start..at]
  first = key_at(between, lexicon.after_adverbs(between, 0))
  is_be
    and not (verbs.has_form(first, :gerund) or verbs.has_form(first, :participle))
    and not between.any(word => {
      word.key == "to" or lexicon.is_gerund(word.key) or lexicon.is_participle(word.key)
    })
}

fn is_be_form(key: Str) -> Bool { key is "be" | "been" }

// Returns where the main verb's missing object goes.
pub fn object(clause: Clause) -> Int? {
  rest = clause.rest
  verb_at = main_verb(clause)
  key = key_at(rest, verb_at)
  if not (lexicon.is_content(key) or key == "like") { return none }
  objects = verbs.find_any(key)?.objects else :optional

  // After "is", only an -ing form takes an object, apart from those in "what is it called".
  follows_be = key_at(rest, verb_at - 1) is "be" | "been" | "being"
    or (verb_at == clause.verb_position() and clause.auxiliary is :be(_))
  if follows_be and not (lexicon.is_gerund(key) or key is "called" | "named") { return none }

  // In "what do you need to finish", the answer may be what's needed or what's finished.
  if key_at(rest, verb_at - 2) == "need" and objects is :no_object | :optional { return none }

  var at = verb_at + 1
  if has_some_left(clause) { return at }
  if is_particle(key_at(rest, at)) and key_at(rest, at + 1) != "of" { at += 1 }
  if objects == :up_to_two and not begins_adverbial(key_at(rest, at)) {
    // The other object comes first, as in "what did you give your son".
    if lexicon.is_determiner(key_at(rest, at)) { at += 1 }
    at += 1
    if at > rest.size { return none }
  }

  // In "who are you going to cheer", an unlisted verb may be the one with the missing object.
  if linking_verbs.has(key) and key_at(rest, at) == "to" { return none }
  if may_be_stranded(rest, at) { return none }
  if begins_adverbial(key_at(rest, at)) or begins_rate(rest, at) { at } else { none }
}

// In "who did you order from last week", the preposition may not go with the words after it.
fn may_be_stranded(rest: [Word], at: Size) -> Bool {
  preposition = key_at(rest, at)
  next = key_at(rest, at + 1)
  if preposition is "for" | "by" | "until" { return next is "yesterday" | "last" }
  strandable.has(preposition) and (begins_time(next) or lexicon.prepositions.has(next))
}

fn begins_rate(rest: [Word], at: Size) -> Bool {
  key = key_at(rest, at)
  key == "per"
    or (key == "a" and key_at(rest, at + 1) is "day" | "night" | "week" | "month" | "year")
}

// Tells "go next" and "pay last month" from "pay last month's rent" and "does it last".
fn is_time_at(clause: Clause, at: Size, verb_at: Int) -> Bool {
  key = key_at(clause.rest, at)
  if lexicon.time_adverbs.has(key) { return true }
  if not begins_time(key) or (at == verb_at and clause.auxiliary is not :be(_)) { return false }
  next = key_at(clause.rest, at + 1)
  takes_object = verbs.find_any(key_at(clause.rest, verb_at))?.objects != some(:no_object)
  times.names_time(next) or begins_adverbial(next) or (at - 1 == verb_at and not takes_object)
}

// A description follows "feel" straight away, and a distance comes before its "from".
pub fn description(clause: Clause) -> Int {
  claim 0 <= result <= clause.rest.size

  at = main_verb(clause) + 1
  next = clause.rest.get(at) else return adverbial(clause)
  follows_verb = match listed_verb(clause)?.base else "" {
    "feel" => lexicon.prepositions.has(next.key)
    "live" | "stay" | "work" => next.key == "from"
    else => false
  }

  if follows_verb { at } else { adverbial(clause) }
}

// Returns where a phrase that says when, where or how goes. That's the end of the main clause, but
// before a closing "tomorrow", "per week" or "to relax".
pub fn adverbial(clause: Clause) -> Int {
  claim 0 <= result <= clause.rest.size

  adverbial_after(clause, main_verb(clause))
}

// The same, for the verb at a given position.
pub fn adverbial_after(clause: Clause, verb_at: Size) -> Int {
  claim 0 <= result <= clause.rest.size

  rest = clause.rest
  end = clause.main_size()
  for at in verb_at..end {
    key = rest[at].key
    before = key_at(rest, at - 1)
    next = key_at(rest, at + 1)
    if lexicon.prepositions.has(before) or lexicon.is_determiner(before) { continue }
    if is_time_at(clause, at, verb_at) or begins_rate(rest, at) { return at }

    is_purpose = key == "to" and lexicon.is_base_verb(next) and not lexicon.is_verb_like_noun(next)
    if at == verb_at + 1 and is_purpose { return at }
  }

  end
}

// A place stays close to its verb, as in "you are going to Lima on Monday".
pub fn place(clause: Clause) -> Int {
  claim 0 <= result <= clause.rest.size

  at = main_verb(clause) + 1
  begins_phrase = lexicon.prepositions.has(key_at(clause.rest, at))
    and not begins_adverbial(key_at(clause.rest, at + 1))
  if begins_phrase and verbs.find_any(clause.rest[at - 1].key) is not none {
    at
  } else {
    adverbial(clause)
  }
}

// The main verb, if it's in the verb list.
pub fn listed_verb(clause: Clause) -> verbs.Verb? {
  verbs.find_any(key_at(clause.rest, main_verb(clause)))
}

// Whether a clause is incomplete without a noun, as "you need" and "your stay is" are.
pub fn lacks_noun(clause: Clause) -> Bool {
  after_stranded(clause) is not none
    or (clause.rest.is_empty() or key_at(clause.subject, 0) == "there")
    or lacks_object(clause)
}

// These needn't have an object, but a time after one of them is its object.
pub fn takes_time_as_object(clause: Clause) -> Bool {
  verb = listed_verb(clause)?.base else key_at(clause.rest, main_verb(clause))
  verb is "cancel" | "lose" | "skip" | "skipped" | "waste" | "wasted" and object(clause) is not none
}

pub fn lacks_object(clause: Clause) -> Bool {
  listed_verb(clause)?.objects is some(:required | :up_to_two) and object(clause) is not none
}
