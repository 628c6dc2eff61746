// Fits an answer to a question that asks for a person or a thing.

import ./agents
import ./amounts
import ./asks { Ask }
import ./clauses { Agreement, Clause }
import ./gaps
import ./lexicon
import ./slots
import ./words { Word, key_at, set_of }

// A thing of these kinds is known by its number, as "room 12" is.
const numbered = set_of("""
  apartment bus channel flight floor gate level option page platform room route row seat size table
  terminal version
  """)

// Returns the words that take the place of "what" or "which" and its noun.
pub fn thing(noun: [Word], answer: [Word]) -> List<Word>? {
  claim if result is some(phrase) { slots.has_marker(phrase) }

  // To "what type of cancer", "skin" isn't the whole of the thing's name, though "a mole" would be.
  asks_for_kind = key_at(noun, 0) is "kind" | "sort" | "type" and key_at(noun, 1) == "of"
  if asks_for_kind and not is_whole_name(noun, answer) { return none }

  is_number = answer is [only] and words.is_figure(only.key) and not is_ordinal(only.key)
  if is_number and noun.size == 1 and numbered.has(noun[0].key) {
    [noun[0], slots.marker()]
  } else {
    [slots.marker()]
  }
}

fn is_whole_name(noun: [Word], answer: [Word]) -> Bool {
  lexicon.is_determiner(key_at(answer, 0))
    or key_at(answer, answer.size - 1) == key_at(noun, noun.size - 1)
    or is_plural(key_at(answer, answer.size - 1))
}

pub fn is_ordinal(key: Str) -> Bool {
  words.is_figure(key) and key.last_bytes(2) is "st" | "nd" | "rd" | "th"
}

// Each is a plural's ending and its singular's, where that isn't the plural less an "s" or "es". A
// word may have more in front of one, as "grandchildren" does.
const irregular_endings: List<(Text, Text)> = [
  ("people", "person"),
  ("children", "child"),
  ("women", "woman"),
  ("emen", "eman"),
  ("smen", "sman"),
  ("mice", "mouse"),
  ("geese", "goose"),
  ("feet", "foot"),
  ("teeth", "tooth"),
  ("wives", "wife"),
  ("knives", "knife"),
  ("leaves", "leaf"),
  ("loaves", "loaf"),
  ("shelves", "shelf"),
  ("halves", "half"),
  ("calves", "calf"),
  ("wolves", "wolf"),
  ("scarves", "scarf"),
  ("thieves", "thief"),
  ("quizzes", "quiz"),
  ("diagnoses", "diagnosis"),
  ("analyses", "analysis"),
  ("crises", "crisis"),
  ("taxis", "taxi"),
  ("menus", "menu"),
]

// These are whole words, since "specimen" and "olives" only end like them.
table irregular_word(plural: Str) -> Str? {
  "men"     => "man"
  "lives"   => "life"
  "skis"    => "ski"
  "series"  => "series"
  "species" => "species"
  else      => none
}

fn irregular_singular(key: Str) -> Text? {
  if irregular_word(key) is some(word) { return word }
  (plural, one) = try irregular_endings.first_where(((ending, _)) => key.ends_with(ending))
  key.trim_suffix(plural) + one
}

pub fn is_plural(key: Str) -> Bool {
  irregular_singular(key) is not none
    or (key.ends_with("s") and key.last_bytes(2) is not "ss" | "us" | "is" | "'s")
}

// These break the rules below for whether a plural's "e" belongs to its singular.
const keep_e = set_of("""
  aches backaches brownies calories cookies headaches hoodies lies movies niches pies quiches
  selfies smoothies ties toothaches zombies
  """)

const drop_e = set_of("""
  bonuses buses campuses heroes lenses mangoes minibuses potatoes statuses tomatoes viruses
  """)

pub fn singular(plural: Str) -> Text {
  key = plural.lower_ascii()
  if irregular_singular(key) is some(irregular) { return irregular }
  if keep_e.has(key) { return plural.first_bytes(plural.size - 1) }
  if plural.strip_suffix("ies") is some(stem) { return "{stem}y" }
  if plural.strip_suffix("IES") is some(stem) { return "{stem}Y" }
  drops_e = drop_e.has(key) or ["sses", "xes", "ches", "shes"].any(ending => key.ends_with(ending))
  plural.first_bytes(plural.size - if drops_e { 2 } else { 1 })
}

// How a verb agrees with an answer that's its subject, or none if the answer can't be one.
pub fn agreement(answer: [Word]) -> Agreement? {
  first = key_at(answer, 0)
  if lexicon.prepositions.has(first) or first == "myself" { return none }
  if answer.size == 1
      and (lexicon.object_pronouns.has(first) or lexicon.subject_pronouns.has(first)) {
    return none
  }

  if answer.any(word => word.key is "and" | "&") or first is "both" | "these" | "those" {
    return :plural
  }

  end = answer.find_where(word => lexicon.prepositions.has(word.key)) else answer.size
  head = try answer[..end].last()
  if key_at(answer, end) == "of"
      and is_share_of_several(head.key, key_at(answer, answer.size - 1)) {
    return :plural
  }

  // A capital is taken for a name's, since "James" is one person, but not in "My Parents".
  is_name = head.is_label()
    and not (lexicon.is_person_noun(head.key) or lexicon.possessives.has(key_at(answer, end - 2)))
  if is_plural(head.key) and not is_name { :plural } else { :third_singular }
}

// Tells "two of us" and "some of my friends" from "one of us" and "some of the food".
fn is_share_of_several(share: Str, last: Str) -> Bool {
  is_several = share is "all" | "few" | "many" | "most" | "several" | "some"
    or (amounts.is_number(share) and share is not "one" | "1")
  is_several and (last is "us" | "you" | "them" or is_plural(last))
}

// Puts a noun phrase where the question lacks one. It has no agreement if it can't be a subject.
pub fn filled(ask: Ask, phrase: [Word], agreement: Agreement?, answer: [Word]) -> Clause? {
  claim if result is some(done) and slots.has_marker(phrase) { slots.is_filled(done) }

  if key_at(answer, 0) == "never" { return none }
  if ask.is_for_subject() {
    return agents.clause_with(phrase, try agreement, ask.remainder)
  }

  if ask.preposition is some(preposition) {
    clause = try ask.clause_before_adverbial()
    return clause.inserting(gaps.adverbial(clause), try after(preposition.key, phrase, answer))
  }

  var clause = try ask.clause_before_noun()
  if gaps.after_stranded(clause) is some(at) { return after_stranded(clause, at, phrase, answer) }
  if key_at(clause.subject, 0) == "there" { clause.agreement = try agreement }
  if gaps.complement(clause) is some(at) { return clause.inserting(at, phrase) }

  // Any verb can take a measure, as in "how many miles do you travel".
  if ask.topic is :person | :thing(_) and gaps.listed_verb(clause) is some(verb) {
    if verb.objects == :no_object or asks_for_clause(verb.base) { return none }
  }

  at = try gaps.object(clause)

  // A person doesn't come after another object: "you sent the letter Bo".
  if ask.topic == :person
      and at > gaps.main_verb(clause) + 1
      and not gaps.is_particle(clause.rest[at - 1].key) {
    return none
  }

  clause.inserting(at, phrase)
}

// The answer to "what do you do" or "what do you think" isn't that verb's object.
fn asks_for_clause(verb: Str) -> Bool { verb is "do" | "think" | "feel" }

fn after_stranded(take clause: Clause, at: Size, phrase: [Word], answer: [Word]) -> Clause? {
  require 0 < at <= clause.rest.size

  preposition = clause.rest.remove(at - 1)

  // "What is it like" asks for a description, and not a likeness.
  if preposition.key == "like" and clause.auxiliary is :be(_) { return none }
  clause.inserting(at - 1, try after(preposition.key, phrase, answer))
}

// Puts a phrase after a preposition, unless the answer has brought that one itself. Returns none if
// it has brought another, or turns the question down, as "alone" does for "who with".
pub fn after(preposition: Str, phrase: [Word], answer: [Word]) -> List<Word>? {
  claim if result is some(longer) and slots.has_marker(phrase) { slots.has_marker(longer) }

  first = key_at(answer, 0)
  if first == preposition { return phrase }
  is_estimate = first is "about" | "around" | "over" | "under" and amounts.quantity_size(answer) > 0
  if (lexicon.prepositions.has(first) and not is_estimate) or first is "alone" | "myself" {
    return none
  }

  [Word(preposition)] + phrase
}
