// Questions that are answered by yes or no.

import ../terms
import ./amounts
import ./clauses { Clause }
import ./indefinites
import ./lexicon
import ./pronouns { Person }
import ./viewpoint
import ./words { Word, key_at, set_of }

pub fn statement(question: [Word], is_yes: Bool, person: Person) -> List<Word>? {
  claim if result is some(told) {
    words.negations_among(told) == if is_yes { 0 } else { 1 }
  }

  // A negative question has fallen back already, but a proof can't follow its text into words.
  if question.any(word => words.negation_count(word.text) > 0) { return none }
  if clauses.has_second_question(question) { return none }
  clause = try viewpoint.retold(try clauses.of_inverted(question), person)
  if is_yes { confirmation(question, clause) } else { denial(question, clause) }
}

fn confirmation(question: [Word], take clause: Clause) -> List<Word>? {
  claim if result is some(told) and (old clause).is_positive() { words.negations_among(told) == 0 }

  if cannot_be_affirmed(clause) { return none }
  size = drop_asking_words(edit clause)

  // Only this refusal depends on its place. It has to see that "any more at all" ends in "any
  // more", and it looks for the "any" that the next step changes.
  if indefinites.yes_would_mislead(question, clause, size) { return none }
  indefinites.use_some(edit clause.subject)
  indefinites.use_some(edit clause.rest[..size])
  clause.affirmed()
}

// "Either" and "anymore" have no form for a yes.
fn cannot_be_affirmed(clause: Clause) -> Bool {
  key_at(clause.subject, 0) == "either"
    or (clause.rest.find_where(word => word.key == "anymore") is some(at)
      and at < indefinites.main_part_size(clause.rest))
}

// A yes leaves out "ever" and "at all", and says "already" for "yet". Returns the size of the
// main part that's left.
fn drop_asking_words(edit clause: Clause) -> Size {
  claim result <= clause.rest.size
  claim if (old clause).is_positive() { clause.is_positive() }

  if clause.rest[..clause.verb_position()].find_where(word => word.key == "ever") is some(at) {
    _ = clause.rest.remove(at)
  }

  var size = indefinites.main_part_size(clause.rest)
  if key_at(clause.rest, size - 2) == "at" and key_at(clause.rest, size - 1) == "all" {
    clause.rest.remove_range(size - 2, size)
    size -= 2
  }

  if key_at(clause.rest, size - 1) == "yet" { clause.rest[size - 1] = Word("already") }
  size
}

fn denial(question: [Word], take clause: Clause) -> List<Word>? {
  require clause.auxiliary != :absent
  claim if result is some(told) and (old clause).is_positive() { words.negations_among(told) == 1 }

  if indefinites.may_mean_whichever(question) or has_unspecific_subject(question) { return none }
  indefinites.use_any(edit clause.rest)

  // Only this refusal depends on its place. It has to see an "any" that the last step brought in.
  if indefinites.is_free_from_any(clause) { return none }
  negated(clause)
}

// A no to "has a parent had cancer" is about every parent, but "a parent has not had cancer" is
// about one. "A visa is not needed" is safe. A question's subject follows its first word.
fn has_unspecific_subject(question: [Word]) -> Bool {
  [_, first, .., last] = question else return false
  if first.key is "a" | "an" {
    return not (last.ends_in("needed") or last.ends_in("required"))
  }

  // A number may be a share, as in "50%" or "two-thirds of".
  amounts.is_number(first.key.trim_suffix("%"))
    or (key_at(question, 2) == "of" and first.has_part(amounts.is_number))
}

// Puts the negation in the first place that can take it: the subject ("no one smokes"), an adverb
// ("you have never flown") or the verb. Returns none if it would be misread there.
fn negated(take clause: Clause) -> List<Word>? {
  require clause.auxiliary != :absent
  claim if result is some(told) and (old clause).is_positive() { words.negations_among(told) == 1 }

  is_plain = clause.auxiliary is not :modal("must" | "might")
  if is_plain and indefinites.negation_for(clause.subject) is some(negation) {
    clause.subject[0] = negation
    return clause.affirmed()
  }

  if would_blur_later_negation(clause) { return none }
  prove terms.negations_in("never") == 1
  prove terms.negations_in("no longer") == 1
  adverb = key_at(clause.rest, 0)
  if is_plain and adverb is "ever" | "still" {
    clause.rest[0] = negative_adverb(if adverb == "ever" { "never" } else { "no longer" })
    return clause.affirmed()
  }

  clause.denied()
}

// "No longer" isn't a listed word, so it takes the key of "never". The search for the verb then
// passes over it, as in "he no longer smokes", and the proofs know that no tense can change it.
fn negative_adverb(text: Str) -> Word { Word { text, key: "never" } }

const universals = set_of("everybody everyone everything")

// "Everyone is not ready" would be taken to mean that no one is, and "you do not sometimes smoke"
// that you always do.
fn would_blur_later_negation(clause: Clause) -> Bool {
  first = key_at(clause.subject, 0)
  lexicon.quantifiers.has(first)
    or universals.has(first)
    or indefinites.is_indefinite(first)
    or key_at(clause.rest, 0) is "sometimes" | "occasionally"
}
