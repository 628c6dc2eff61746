// Retells a clause in the person that the caller chose. parties.stet has checked already that a
// listener could tell who's who.

import ./clauses { Clause }
import ./homographs
import ./inflections
import ./lexicon
import ./pronouns { Person, agreement_with, mention_in, parties_in, retold_as }
import ./roles
import ./slots
import ./words { Word, key_at }

// Returns none if a pronoun's role, or the verb that has to agree with it, is in doubt.
pub fn retold(clause: Clause, person: Person) -> Clause? {
  claim if result is some(told) and slots.is_filled(clause) { slots.is_filled(told) }
  claim if result is some(told) and clause.is_positive() { told.is_positive() }

  rest = try retold_phrase(clause.rest, person)
  if clause.subject is [only] and mention_in(only.key) is some((party, none | some(:subject))) {
    new = retold_as(party, person) else party

    // After "do" or a modal, a second verb has no form of its own to change.
    is_changed = agreement_with(new) == :third_singular and clause.auxiliary is :be(_) | :have(_)
    if is_changed and inflections.has_second_verb(clause.rest) { return none }
    return Clause {
      ..clause,
      subject: [Word(new.form(:subject))],
      agreement: agreement_with(new),
      rest,
    }
  }

  Clause { ..clause, subject: try retold_phrase(clause.subject, person), rest }
}

fn retold_phrase(phrase: [Word], person: Person) -> List<Word>? {
  claim if result is some(new) and slots.has_marker(phrase) { slots.has_marker(new) }
  claim if result is some(new) and words.are_positive(phrase) { words.are_positive(new) }

  var told = copy phrase
  for at, word in phrase {
    invariant every i in 0..phrase.size {
      if slots.is_marker(phrase[i]) { told[i] == phrase[i] }
    }

    (stem, contraction) = word.key.cut('\'')
    (party, shown_role) = mention_in(stem) else {
      // The pronouns of "you/your family" can't be changed one by one.
      if parties_in(word).any(party => retold_as(party, person) is not none) { return none }
      continue
    }

    new = retold_as(party, person) else continue
    if homographs.may_be_other_word(phrase, at) { return none }
    if homographs.is_part_of_noun(phrase, at) { continue }
    if contraction is some(ending) {
      if ending != "d" { return none }
      told[at] = Word("{new.form(:subject)}'d")
      continue
    }

    role = shown_role else try roles.of_you(phrase, at)
    told[at] = Word(new.form(role))
    if role == :subject {
      verb_at = lexicon.after_adverbs(phrase, at + 1)
      verb = try phrase.get(verb_at)
      if inflections.hides_verb(verb, key_at(phrase, verb_at + 1)) { return none }
      is_changed = verb.key == "are" and agreement_with(new) == :third_singular
      if is_changed and inflections.has_second_verb(phrase[verb_at + 1..]) { return none }
      told[verb_at] = try inflections.agreeing(verb, agreement_with(new))
    }
  }

  // "You need help and want advice" has a second verb that "he" would have to agree with.
  changed_verb =
    told.count(inflections.is_third_singular) > phrase.count(inflections.is_third_singular)
  if changed_verb and lexicon.may_join_verbs(phrase) { none } else { told }
}
