// Retells a clause in the person that the caller chose. In a question, "you" is whoever answers,
// and "I" or "we" is whoever asks.

import unicode
import ../terms
import ./clauses { Agreement, Clause }
import ./gaps
import ./lexicon
import ./verbs
import ./words { Word, key_at, set_of }
import ./slots

pub type Pronoun = they | he | she
pub type Person = first | second | third(Pronoun)

type Role = subject | object | possessive | standalone | reflexive

pub table Party | subject: Str | object: Str | possessive: Str | standalone: Str | reflexive: Str {
  i             | "I"          | "me"        | "my"            | "mine"          | "myself"
  we            | "we"         | "us"        | "our"           | "ours"          | "ourselves"
  you           | "you"        | "you"       | "your"          | "yours"         | "yourself"
  they          | "they"       | "them"      | "their"         | "theirs"        | "themselves"
  he            | "he"         | "him"       | "his"           | "his"           | "himself"
  she           | "she"        | "her"       | "her"           | "hers"          | "herself"
}

table agreement_with(party: Party) -> Agreement {
  :i                   => :first_singular
  :he or :she          => :third_singular
  :we or :you or :they => :plural
}

fn Party.form(self, role: Role) -> Str {
  claim terms.negations_in(result) == 0
  claim if role == :subject { terms.negations_in(result + "'d") == 0 }

  proof pronouns_are_positive()
  match role {
    :subject => @subject
    :object => @object
    :possessive => @possessive
    :standalone => @standalone
    :reflexive => @reflexive
  }
}

proof fn pronouns_are_positive() {
  claim ["I", "me", "my", "mine", "myself", "I'd"].all(form => terms.negations_in(form) == 0)
  claim ["we", "us", "our", "ours", "ourselves", "we'd"].all(form => terms.negations_in(form) == 0)
  claim ["you", "your", "yours", "yourself", "you'd"].all(form => terms.negations_in(form) == 0)
  claim ["they", "them", "their", "theirs", "themselves", "they'd"].all(
    form => terms.negations_in(form) == 0
  )
  claim ["he", "him", "his", "himself", "he'd"].all(form => terms.negations_in(form) == 0)
  claim ["she", "her", "hers", "herself", "she'd"].all(form => terms.negations_in(form) == 0)
}

// The role is none for "you", whose spelling doesn't show it.
table mention_in(key: Str) -> (Party, Role?)? {
  "you"                      => (:you, none)
  "your"                     => (:you, :possessive)
  "yours"                    => (:you, :standalone)
  "yourself" or "yourselves" => (:you, :reflexive)
  "i"                        => (:i, :subject)
  "me"                       => (:i, :object)
  "my"                       => (:i, :possessive)
  "mine"                     => (:i, :standalone)
  "myself"                   => (:i, :reflexive)
  "we"                       => (:we, :subject)
  "us"                       => (:we, :object)
  "our"                      => (:we, :possessive)
  "ours"                     => (:we, :standalone)
  "ourselves"                => (:we, :reflexive)
  else                       => none
}

// Who a party becomes, or none if it stays as it is.
table retold_as(party: Party, person: Person) -> Party? {
  :you      | :first        => :i
  :i or :we | :first        => :you
  :you      | :third(:they) => :they
  :you      | :third(:he)   => :he
  :you      | :third(:she)  => :she
  _         | _             => none
}

// Returns a question's words, or none if a listener couldn't tell who's who once they were retold.
pub fn words_to_retell(question: Str, person: Person) -> List<Word>? {
  asked = try words.of_question(question)
  if is_unclear(asked, question, person) { none } else { asked }
}

// The text is the asker's, and shows whether they wrote in capitals.
pub fn is_unclear(asked: [Word], text: Str, person: Person) -> Bool {
  match person {
    :first => not text.chars.any(unicode.is_lower) and has_bare_us(asked)
    :second => false
    :third(_) => shares_pronoun(asked, person)
  }
}

// Capitals hide whether "US" is the asker or the country, unless it has an article.
fn has_bare_us(question: [Word]) -> Bool {
  for at, word in question {
    has_article = key_at(question, at - 1) is "the" | "a"
    if not has_article and word.has_part(part => part == "us") { return true }
  }

  false
}

// As "he", "do you know his name" would give "he knows his name".
fn shares_pronoun(question: [Word], person: Person) -> Bool {
  new = retold_as(:you, person) else return false
  question.any(word => word.has_part(part => part == new.subject or part == new.possessive))
    and question.any(word => word.has_part(part => part == "you"))
}

// Returns none if a pronoun's role, or the verb that has to agree with it, is in doubt.
pub fn retold(clause: Clause, person: Person) -> Clause? {
  claim if result is some(told) and slots.is_filled(clause) { slots.is_filled(told) }
  claim if result is some(told) and clause.is_positive() { told.is_positive() }

  rest = try retold_phrase(clause.rest, person)
  if clause.subject is [only] and mention_in(only.key) is some((party, none | some(:subject))) {
    new = retold_as(party, person) else party

    // After "do" or a modal, a second verb has no form of its own to change.
    is_changed = agreement_with(new) == :third_singular and clause.auxiliary is :be(_) | :have(_)
    if is_changed and has_second_verb(clause.rest) { return none }
    return Clause {
      ..clause,
      subject: [Word(new.form(:subject))],
      agreement: agreement_with(new),
      rest,
    }
  }

  Clause { ..clause, subject: try retold_phrase(clause.subject, person), rest }
}

fn retold_phrase(phrase: [Word], person: Person) -> List<Word>? {
  claim if result is some(new) and slots.has_marker(phrase) { slots.has_marker(new) }
  claim if result is some(new) and words.are_positive(phrase) { words.are_positive(new) }

  var told = copy phrase
  for at, word in phrase {
    invariant every i in 0..phrase.size {
      if slots.is_marker(phrase[i]) { told[i] == phrase[i] }
    }

    (stem, contraction) = word.key.cut('\'')
    (party, shown_role) = mention_in(stem) else {
      // The pronouns of "you/your family" can't be changed one by one.
      if parties_in(word).any(party => retold_as(party, person) is not none) { return none }
      continue
    }

    new = retold_as(party, person) else continue
    if may_be_other_word(phrase, at) { return none }
    if is_part_of_noun(phrase, at) { continue }
    if contraction is some(ending) {
      if ending != "d" { return none }
      told[at] = Word("{new.form(:subject)}'d")
      continue
    }

    role = shown_role else try role_of_you(phrase, at)
    told[at] = Word(new.form(role))
    if role == :subject {
      verb_at = lexicon.after_adverbs(phrase, at + 1)
      verb = try phrase.get(verb_at)
      if hides_verb(verb, key_at(phrase, verb_at + 1)) { return none }
      is_changed = verb.key == "are" and agreement_with(new) == :third_singular
      if is_changed and has_second_verb(phrase[verb_at + 1..]) { return none }
      told[verb_at] = try agreeing(verb, agreement_with(new))
    }
  }

  // "You need help and want advice" has a second verb that "he" would have to agree with.
  changed_verb = told.count(is_third_singular) > phrase.count(is_third_singular)
  if changed_verb and lexicon.may_join_verbs(phrase) { none } else { told }
}

fn is_third_singular(word: Word) -> Bool { verbs.has_form(word.key, :third_singular) }

// The phrase follows a form of "be" or "have". This finds "accept" in "read and accept", but not in
// "able to read and accept", and "work" in "18 and work here", but not in "at home or work".
fn has_second_verb(phrase: [Word]) -> Bool {
  for at, word in phrase {
    before = key_at(phrase, at - 1)
    if clauses.auxiliary_of(word.key) is some(:be(_) | :modal(_)) { return false }
    if not lexicon.is_base_verb(word.key) { continue }
    if before == "to" { return false }
    is_joined = at > 1 and before is "and" | "or" | "but" | "&" | "and/or" | "then" | "also"
    next = key_at(phrase, at + 1)
    is_verb = not lexicon.is_verb_like_noun(word.key)
      or lexicon.begins_noun_phrase(next)
      or lexicon.place_adverbs.has(next)
    if is_joined and is_verb and not (is_past(word.key) or lexicon.adjectives.has(word.key)) {
      return true
    }
  }

  false
}

// Whether the word after a subject is an unlisted adverb, as in "you probably are".
fn hides_verb(word: Word, next: Str) -> Bool {
  next is "am" | "are" | "was" | "were"
    and not (lexicon.is_base_verb(word.key) or is_past(word.key))
    and clauses.auxiliary_of(word.key) is none
}

// A transcript writes "US" in lower case before these too.
const after_country = set_of("""
  address army citizen citizens citizenship dollar dollars military passport resident residents visa
  """)

// These can have a Roman numeral. The second set has one only when it's a title.
const graded = set_of("class level part phase stage type war")
const titles = set_of("annex appendix category chapter form grade schedule section tier title")

// As in "a us citizen", "a coal mine", "type I" or "a thank you note".
fn is_part_of_noun(phrase: [Word], at: Size) -> Bool {
  require at < phrase.size

  before = key_at(phrase, at - 1)
  match phrase[at].key {
    "us" if verbs.find_any(before)?.objects == some(:up_to_two) => false
    "us" => lexicon.articles.has(before) or after_country.has(key_at(phrase, at + 1))
    "mine" => lexicon.articles.has(before)
      or key_at(phrase, at - 2) is "a" | "an"
      or before is "coal" | "copper" | "diamond" | "gold" | "salt"
    "i" => is_numeral(phrase, at)
    "you" => before == "thank" and lexicon.is_determiner(key_at(phrase, at - 2))
    else => false
  }
}

// Tells "part I" from "the part I ordered".
fn is_numeral(phrase: [Word], at: Size) -> Bool {
  require at < phrase.size

  noun = phrase.get(at - 1) else return false
  if not (graded.has(noun.key) or (noun.is_label() and titles.has(noun.key))) { return false }
  next = key_at(phrase, lexicon.after_adverbs(phrase, at + 1))
  has_verb = is_past(next) or lexicon.is_base_verb(next) or clauses.auxiliary_of(next) is not none
  not (has_verb and key_at(phrase, at - 2) == "the")
}

// As in "Portland, ME", "do you mine coal" or "the phase I study".
fn may_be_other_word(phrase: [Word], at: Size) -> Bool {
  require at < phrase.size

  next = key_at(phrase, at + 1)
  match phrase[at].key {
    "me" => phrase[at].text == "ME"
    "mine" => at == 0 and lexicon.is_content(next) and not gaps.begins_adverbial(next)
    "i" => key_at(phrase, at - 2) == "the"
      and graded.has(key_at(phrase, at - 1))
      and lexicon.is_verb_like_noun(next)
    else => false
  }
}

// These take an object and then a bare verb, as in "help you pack".
const causatives = set_of("help helped helping helps let lets letting made make makes making")

// These are followed by a clause with no "that", as in "think you paid".
const reporting_words = set_of("""
  agree believe confirm feel felt hope said say suppose sure that think thought wish
  """)

// These aren't in the verb list, and take two objects, as in "cause you damage".
const unlisted_givers = set_of("""
  cause caused causes causing grant granted granting grants refund refunded refunding refunds
  """)

fn role_of_you(phrase: [Word], at: Size) -> Role? {
  require at < phrase.size

  before = key_at(phrase, at - 1)
  next = key_at(phrase, lexicon.after_adverbs(phrase, at + 1))
  if before is "and" | "or" or key_at(phrase, at + 1) is "both" | "all" | "two" { return none }
  if causatives.has(before) { return :object }
  opens_clause = reporting_words.has(before)
    or lexicon.subordinators.has(before)
    or lexicon.question_words.has(before)
  is_auxiliary = clauses.auxiliary_of(next) is not none
  is_verb = is_auxiliary or verbs.has_form(next, :base) or is_past(next)
  if is_verb and not opens_clause {
    // The verb is another subject's in "the man who called you was rude", and may be after "men".
    if next is "is" | "was" | "has" | "does" { return :object }
    if may_end_a_subject(phrase, at) { return none }
  }

  if is_auxiliary { return :subject }
  if opens_clause {
    return if is_verb or lexicon.is_content(next) { :subject } else { none }
  }

  if not lexicon.is_content(next) and not is_verb { return :object }
  if lexicon.time_adverbs.has(next) or lexicon.place_adverbs.has(next) { return :object }

  // What's left is "send you offers", "the room you booked" or "before you leave".
  follows_verb = (verbs.find_any(before) is not none or unlisted_givers.has(before))
    and not lexicon.is_determiner(key_at(phrase, at - 2))
  takes_object = follows_verb or before is "to" | "for" | "with"
  if is_verb {
    return if takes_object { none } else { :subject }
  }

  if takes_object or lexicon.adjectives.has(next) { :object } else { none }
}

// These can come before a subject too, as in "before you leave" or "when you check in you pay".
const leading_prepositions = set_of("after as before in like on since than till until")

// Whether a "you" may be the last word of "the men behind you" or "the men who called you".
fn may_end_a_subject(phrase: [Word], at: Size) -> Bool {
  before = key_at(phrase, at - 1)
  if lexicon.prepositions.has(before) { return not leading_prepositions.has(before) }

  // In "that book you read", the "that" begins no clause.
  opener = key_at(phrase, at - 2)
  if opener != "who" and (opener != "that" or lexicon.is_verb_like_noun(before)) { return false }
  if verbs.find_any(before) is some(verb) { verb.base != "know" } else { is_past(before) }
}

fn is_past(key: Str) -> Bool { verbs.has_form(key, :past) or lexicon.is_participle(key) }

// Makes a verb that followed "I", "we" or "you" agree with its new subject.
fn agreeing(verb: Word, agreement: Agreement) -> Word? {
  claim if slots.is_marker(verb) { result is none or result == verb }
  claim if result is some(new) and verb.is_positive() { new.is_positive() }

  if clauses.auxiliary_of(verb.key) is some(auxiliary) {
    spelling = auxiliary.spelling(agreement)
    return if verb.is_answer and spelling == verb.key { verb } else { Word(spelling) }
  }

  if agreement != :third_singular { return verb }
  base = verbs.find(verb.key, :base) else return if is_past(verb.key) { verb } else { none }

  // "Put" may be in either tense.
  if base.past == base.base { none } else { Word(base.third_singular()) }
}

// Whom a word speaks of, even if it has marks in it, as "you/your" and "(my" do.
fn parties_in(word: Word) -> List<Party> {
  key = unicode.trim_where(word.key, c => not (unicode.is_letter(c) or unicode.is_digit(c)))

  // An address speaks of no one, even if it's "example.com/me".
  if key.has('.') or key.has('@') { return [] }
  key.split_in(word_joiners).filter_map(part => mention_in(part.cut('\'').0)?.0)
}

const word_joiners = ascii_set("/,;&+()!")

// Whether a phrase says "I", "my", "you" or the like.
pub fn mentions_a_party(phrase: [Word]) -> Bool {
  phrase.any(word => not parties_in(word).is_empty())
}

// Whom an answer speaks of where it stands in its question. "Type I" shows itself to be no one.
pub fn parties_in_answer(question: [Word]) -> List<Party> {
  var parties = List<Party>()
  for at, word in question {
    if word.is_answer and not is_part_of_noun(question, at) { parties += parties_in(word) }
  }

  parties
}
