// Fits an answer that says where, with the preposition that it needs.

import ./amounts
import ./asks { Ask }
import ./clauses { Clause }
import ./gaps
import ./lexicon
import ./nouns
import ./slots
import ./verbs
import ./words { Word, key_at, set_of }

const motion_verbs = set_of("commute drive fly go move relocate return send ship travel")

// After these, a bare name is as likely to be a business as a town.
const business_verbs = set_of("buy eat find get hear learn order read see shop study teach work")

// Each of these sets has the nouns that take one preposition.
const take_at = set_of("""
  airport bank center centre church clinic college desk door entrance gate gym home hospital hotel
  inn library market office reception restaurant school shop station store university work
  """)

const take_on = set_of("""
  ave ave. avenue beach boat bus campus coast farm floor internet island lane left plane rd rd. right
  road shelf ship st st. street table train website
  """)

const take_in = set_of("""
  apartment area bag bathroom bed bedroom box building car city country countryside drawer east flat
  garage garden house kitchen lobby mountains north park room south suburbs town village west
  """)

// Whether an answer needs no preposition, as with "near Lima", "right here" or "2 miles away".
fn says_where(answer: [Word]) -> Bool {
  size = amounts.quantity_size(answer)
  at = if size > 0 and amounts.is_unit(key_at(answer, size)) {
    size + 1
  } else if key_at(answer, 0) is "just" | "right" {
    1
  } else {
    0
  }

  key = key_at(answer, at)
  if lexicon.prepositions.has(key) or lexicon.place_adverbs.has(key) { return true }
  if key is "north" | "south" | "east" | "west" { return key_at(answer, at + 1) == "of" }
  is_name = answer.size > 1 and answer.all(word => word.is_label())
  key is "away" | "back" | "close" | "far" | "next" | "out" and not is_name
}

// Returns the words that go before the answer, which may be none at all, or none if there's no
// telling. The verb is the base form of the question's main verb.
fn lead_in(answer: [Word], verb: Str) -> Str? {
  first = key_at(answer, 0)
  if first is "never" | "nothing" | "nobody" | "no" { return none }

  // "Back" may be a part of the body.
  if answer.size == 1 and first == "back" and not motion_verbs.has(verb) { return none }
  if says_where(answer) { return "" }

  // An adjective such as "alone" is no place, though Nice is.
  if answer.size == 1 and lexicon.adjectives.has(first) and first != "nice" { return none }
  if motion_verbs.has(verb) {
    return if answer.size == 1 and first == "home" { "" } else { "to" }
  }

  // The noun is "Hotel" in "the Grand Hotel, Lima", and "room" in "room 12".
  end = answer.find_where(word => word.key == "," or lexicon.prepositions.has(word.key))
    else answer.size
  noun = key_at(answer, if words.is_figure(key_at(answer, end - 1)) { 0 } else { end - 1 })
  is_address = words.is_figure(first) and answer.size > 1 and noun != "floor"
  if is_address or take_at.has(noun) { return "at" }
  if take_on.has(noun) { return "on" }
  if take_in.has(noun) { return "in" }

  // What's left is a name, such as "Lima" or "the Netherlands", or a noun that isn't listed.
  name = answer.get(if first == "the" { 1 } else { 0 }) else return none
  if words.is_figure(name.key) or lexicon.is_determiner(name.key) or business_verbs.has(verb) {
    return none
  }

  // A transcript may have no capitals, and then only the question says that it's a name.
  if name.is_label() or (first != "the" and verb is "live" | "reside" | "grow") {
    "in"
  } else {
    none
  }
}

pub fn filled(ask: Ask, answer: [Word]) -> Clause? {
  claim if result is some(done) { slots.is_filled(done) }

  var clause = try ask.clause_before_adverbial()
  var asked = ask.preposition, stranded_at: Size? = none
  if gaps.after_stranded(clause) is some(at)
      and key_at(clause.rest, at - 1) is "from" | "to" | "at" {
    asked = clause.rest.remove(at - 1)
    stranded_at = at - 1
  }

  // "Where did you go to school" has its destination already.
  at = gaps.main_verb(clause) + 1
  has_destination = key_at(clause.rest, at) == "to"
    and key_at(clause.rest, at + 1) is "school" | "college" | "university" | "church"
  if has_destination {
    return clause.inserting(at + 2, words.split(try lead_in(answer, "")) + [slots.marker()])
  }

  particle_verb_at = particle_verb(clause)
  verb = verbs.find_any(key_at(clause.rest, particle_verb_at else gaps.main_verb(clause)))
  phrase = if asked is some(word) and word.key != "at" {
    try nouns.after(word.key, [slots.marker()], answer)
  } else {
    words.split(try lead_in(answer, verb?.base else "")) + [slots.marker()]
  }

  after_object = particle_verb_at.map(verb_at => gaps.adverbial_after(clause, verb_at))
  clause.inserting(stranded_at else after_object else gaps.place(clause), phrase)
}

// An "in" or "on" straight after one of these is the verb's own, as in "check in your bags".
const particle_verbs = set_of("bring check pay send sign try turn")

// The position of such a verb, where it's the one that's asked about. It is in "where did you get
// to try on the dress", but not in "where did you go to try on the dress".
fn particle_verb(clause: Clause) -> Size? {
  var at = gaps.main_verb(clause)
  is_motion = motion_verbs.has(gaps.listed_verb(clause)?.base else "")
  if key_at(clause.rest, at + 1) == "to" and not is_motion { at += 2 }
  verb = try verbs.find_any(key_at(clause.rest, at))
  has_particle = key_at(clause.rest, at + 1) is "in" | "on"
  if has_particle and particle_verbs.has(verb.base) { at } else { none }
}
