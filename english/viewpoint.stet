// Retells a clause in the person that the caller chose.

import unicode
import ./clauses { Clause }
import ./homographs
import ./inflections
import ./lexicon
import ./pronouns { Party, Person, agreement_with, mention_in, parties_in, retold_as }
import ./roles
import ./slots
import ./words { Word, key_at }

// Returns a question's words, or none if a listener couldn't tell who's who once they were retold.
pub fn words_to_retell(question: Str, person: Person) -> List<Word>? {
  asked = try words.of_question(question)
  if is_unclear(asked, question, person) { none } else { asked }
}

// The text is the asker's, and shows whether they wrote in capitals.
pub fn is_unclear(asked: [Word], text: Str, person: Person) -> Bool {
  match person {
    :first => not text.chars.any(unicode.is_lower) and has_bare_us(asked)
    :second => false
    :third(_) => shares_pronoun(asked, person)
  }
}

// Capitals hide whether "US" is the asker or the country, unless it has an article.
fn has_bare_us(question: [Word]) -> Bool {
  for at, word in question {
    has_article = key_at(question, at - 1) is "the" | "a"
    if not has_article and word.has_part(part => part == "us") { return true }
  }

  false
}

// As "he", "do you know his name" would give "he knows his name".
fn shares_pronoun(question: [Word], person: Person) -> Bool {
  new = retold_as(:you, person) else return false
  question.any(word => word.has_part(part => part == new.subject or part == new.possessive))
    and question.any(word => word.has_part(part => part == "you"))
}

// Returns none if a pronoun's role, or the verb that has to agree with it, is in doubt.
pub fn retold(clause: Clause, person: Person) -> Clause? {
  claim if result is some(told) and slots.is_filled(clause) { slots.is_filled(told) }
  claim if result is some(told) and clause.is_positive() { told.is_positive() }

  rest = try retold_phrase(clause.rest, person)
  if clause.subject is [only] and mention_in(only.key) is some((party, none | some(:subject))) {
    new = retold_as(party, person) else party

    // After "do" or a modal, a second verb has no form of its own to change.
    is_changed = agreement_with(new) == :third_singular and clause.auxiliary is :be(_) | :have(_)
    if is_changed and inflections.has_second_verb(clause.rest) { return none }
    return Clause {
      ..clause,
      subject: [Word(new.form(:subject))],
      agreement: agreement_with(new),
      rest,
    }
  }

  Clause { ..clause, subject: try retold_phrase(clause.subject, person), rest }
}

fn retold_phrase(phrase: [Word], person: Person) -> List<Word>? {
  claim if result is some(new) and slots.has_marker(phrase) { slots.has_marker(new) }
  claim if result is some(new) and words.are_positive(phrase) { words.are_positive(new) }

  var told = copy phrase
  for at, word in phrase {
    invariant every i in 0..phrase.size {
      if slots.is_marker(phrase[i]) { told[i] == phrase[i] }
    }

    (stem, contraction) = word.key.cut('\'')
    (party, shown_role) = mention_in(stem) else {
      // The pronouns of "you/your family" can't be changed one by one.
      if parties_in(word).any(party => retold_as(party, person) is not none) { return none }
      continue
    }

    new = retold_as(party, person) else continue
    if homographs.may_be_other_word(phrase, at) { return none }
    if homographs.is_part_of_noun(phrase, at) { continue }
    if contraction is some(ending) {
      if ending != "d" { return none }
      told[at] = Word("{new.form(:subject)}'d")
      continue
    }

    role = shown_role else try roles.of_you(phrase, at)
    told[at] = Word(new.form(role))
    if role == :subject {
      verb_at = lexicon.after_adverbs(phrase, at + 1)
      verb = try phrase.get(verb_at)
      if inflections.hides_verb(verb, key_at(phrase, verb_at + 1)) { return none }
      is_changed = verb.key == "are" and agreement_with(new) == :third_singular
      if is_changed and inflections.has_second_verb(phrase[verb_at + 1..]) { return none }
      told[verb_at] = try inflections.agreeing(verb, agreement_with(new))
    }
  }

  // "You need help and want advice" has a second verb that "he" would have to agree with.
  changed_verb =
    told.count(inflections.is_third_singular) > phrase.count(inflections.is_third_singular)
  if changed_verb and lexicon.may_join_verbs(phrase) { none } else { told }
}

// Whether a phrase says "I", "my", "you" or the like.
pub fn mentions_a_party(phrase: [Word]) -> Bool {
  phrase.any(word => not parties_in(word).is_empty())
}

// Whom an answer speaks of where it stands in its question. "Type I" shows itself to be no one.
pub fn parties_in_answer(question: [Word]) -> List<Party> {
  var parties = List<Party>()
  for at, word in question {
    if word.is_answer and not homographs.is_part_of_noun(question, at) {
      parties += parties_in(word)
    }
  }

  parties
}
