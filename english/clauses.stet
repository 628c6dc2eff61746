// Undoes a question's word order: "did you sleep well" becomes "you slept well".

import unicode
import ../terms
import ./gerunds
import ./lexicon
import ./participles
import ./slots
import ./subjects
import ./verbs
import ./words { Word, key_at, set_of }

pub type Tense = present | past

// It's absent in a clause whose main verb shows the tense, such as "who paid".
pub type Auxiliary = be(Tense) | do(Tense) | have(Tense) | modal(Text) | absent

// Which form a verb takes after its subject. "You" takes the plural.
pub type Agreement = first_singular | third_singular | plural

// The rest is all that follows the subject, and begins with the main verb if there is one.
pub data Clause {
  subject: List<Word>,
  agreement: Agreement,
  auxiliary: Auxiliary,
  rest: List<Word>,
}

pub spec fn Auxiliary.is_positive(self) -> Bool {
  if self is :modal(word) { terms.negations_in(word) == 0 }
}

pub spec fn Clause.is_positive(self) -> Bool {
  words.are_positive(@subject) and @auxiliary.is_positive() and words.are_positive(@rest)
}

// A "never" may have been added, but it isn't a verb whose form could be changed.
pub spec fn Clause.has_positive_verbs(self) -> Bool {
  every word in @rest { word.is_positive() or word.key == "never" }
}

const modals = set_of("can could may might must shall should will would")

proof fn modal_is_positive(word: Str) {
  require modals.has(word)
  claim terms.negations_in(word) == 0

  prove ["can", "could", "may", "might", "must", "shall", "should", "will", "would"].all(
    modal => terms.negations_in(modal) == 0
  )
}

pub fn auxiliary_of(key: Str) -> Auxiliary? {
  claim if result is some(auxiliary) { auxiliary.is_positive() }

  proof if modals.has(key) { modal_is_positive(key) }
  match key {
    "am" | "is" | "are" => :be(:present)
    "was" | "were" => :be(:past)
    "do" | "does" => :do(:present)
    "did" => :do(:past)
    "have" | "has" => :have(:present)
    "had" => :have(:past)
    else => if modals.has(key) { :modal(key) } else { none }
  }
}

pub fn Auxiliary.spelling(self, agreement: Agreement) -> Text {
  require self != :absent
  claim if @is_positive() { terms.negations_in(result) == 0 }

  match (self, agreement) {
    (:be(:present), :first_singular) => "am"
    (:be(:present), :third_singular) => "is"
    (:be(:present), :plural) => "are"
    (:be(:past), :plural) => "were"
    (:be(:past), _) => "was"
    (:do(:present), :third_singular) => "does"
    (:do(:present), _) => "do"
    (:do(:past), _) => "did"
    (:have(:present), :third_singular) => "has"
    (:have(:present), _) => "have"
    (:have(:past), _) => "had"
    (:modal(word), _) => word
    (:absent, _) => never
  }
}

fn Auxiliary.follower(self) -> subjects.Follower {
  match self {
    :be(_) => :complement
    :have(_) => :participle
    :do(_) | :modal(_) | :absent => :base_verb
  }
}

table agreement_shown_by(auxiliary: Str) -> Agreement {
  "am"                             => :first_singular
  "is" or "was" or "does" or "has" => :third_singular
  else                             => :plural
}

// Reads an auxiliary verb, its subject and what follows them.
pub fn of_inverted(phrase: [Word]) -> Clause? {
  auxiliary = try auxiliary_of(key_at(phrase, 0))
  with_subject(phrase, try subjects.size_in(phrase[1..], auxiliary.follower()))
}

// Reads an auxiliary verb, and takes the next `size` words as its subject.
pub fn with_subject(phrase: [Word], size: Size) -> Clause? {
  require size < phrase.size
  claim if result is some(found) and words.are_positive(phrase) { found.is_positive() }

  var auxiliary = try auxiliary_of(key_at(phrase, 0))
  if size == 0 { return none }
  if auxiliary is :be(_) and is_subject_in_doubt(phrase[1..], size) { return none }
  var rest = copy phrase[1 + size..]

  // "Have you a car?" means "Do you have a car?".
  if auxiliary is :have(tense) and lexicon.is_determiner(key_at(rest, 0)) {
    prove terms.negations_in("have") == 0
    auxiliary = :do(tense)
    rest.insert(0, Word("have"))
  }

  agreement = agreement_shown_by(phrase[0].key)
  clause = Clause { subject: phrase[1..1 + size], agreement, auxiliary, rest }
  verb = key_at(clause.rest, clause.verb_position())
  if auxiliary is :be(_) or verb is "" | "like" or lexicon.is_content(verb) { clause } else { none }
}

// Whether the words after a form of "be" have a second reading, whose subject ends somewhere else.
fn is_subject_in_doubt(phrase: [Word], size: Size) -> Bool {
  require size <= phrase.size

  gerunds.has_noun_or_verb(phrase, size) or participles.closes_second_predicate(phrase, size)
}

// One answer can't be shared out between the halves of "Do you smoke, and do you drink?".
pub fn has_second_question(question: [Word]) -> Bool {
  has_joined_question(question) or has_follow_up(question)
}

fn has_joined_question(phrase: [Word]) -> Bool {
  for at, word in phrase {
    if not lexicon.conjunctions.has(word.key) { continue }
    after = phrase[at + 1..]
    if auxiliary_of(key_at(after, 0)) is not none { return true }

    // A question word may come after a preposition, as in "and for how long".
    opener = after.first_where(next => not (lexicon.prepositions.has(next.key) or next.key == "up"))
    if opener is some(next) and lexicon.question_words.has(next.key) { return true }
  }

  false
}

// Finds the second question in "do you smoke if so for how long", or the request in "do you smoke
// if yes give details", however it's punctuated.
fn has_follow_up(phrase: [Word]) -> Bool {
  if not phrase.any(word => word.key.ends_with("if")) { return false }

  // Only letters count, so that "so,how" is two words.
  parts = words.parts_of(words.join(phrase), unicode.is_letter).map(part => Word(part))
  var is_after_condition = false
  for at, part in parts {
    if is_after_condition and lexicon.question_words.has(part.key) { return true }
    if part.key != "if" or key_at(parts, at + 1) is not "so" | "yes" { continue }
    if at + 2 < parts.size and not is_plain_condition(parts[at..]) { return true }
    if lexicon.conjunctions.has(key_at(parts, at - 1)) { is_after_condition = true }
  }

  false
}

// These go on with their own clause: "if so required", "if so many come", "if yes is the answer".
fn is_plain_condition(phrase: [Word]) -> Bool {
  next = key_at(phrase, 2)
  if key_at(phrase, 1) == "yes" { return next == "is" and key_at(phrase, 4) == "answer" }
  lexicon.is_participle(next) or next is "few" | "little" | "many" | "much"
}

// The position in the rest of its first word that isn't an adverb.
pub fn Clause.verb_position(self) -> Size {
  for at, word in @rest {
    // "Last" is an adverb in "when did you last eat", but not in "did it last" or "was it last
    // May".
    next = key_at(@rest, at + 1)
    is_order =
      word.key is "first" | "last" and (lexicon.is_base_verb(next) or lexicon.is_participle(next))
    if not (is_order or lexicon.adverbs.has(word.key)) { return at }
  }

  @rest.size
}

// How much of the rest comes before any inner clause, such as "when you travel".
pub fn Clause.main_size(self) -> Size {
  @rest.find_where(word => lexicon.subordinators.has(word.key)) else @rest.size
}

pub fn Clause.affirmed(self) -> List<Word> {
  claim if slots.is_filled(self) { slots.has_marker(result) }
  claim if @auxiliary.is_positive() and @has_positive_verbs() {
    words.negations_among(result) == words.negations_among(@subject) + words.negations_among(@rest)
  }

  if @auxiliary == :absent { return @subject + @rest }
  auxiliary = Word(@auxiliary.spelling(@agreement))
  :do(tense) = @auxiliary else return @subject + [auxiliary] + @rest
  if @without_do(tense) is some(rest) { return @subject + rest }
  at = @do_position()
  @subject + @rest[..at] + [auxiliary] + @rest[at..]
}

// A "do" that stays comes after any adverbs, but not inside an answer such as "always walk".
fn Clause.do_position(self) -> Size {
  claim result <= @rest.size

  at = @verb_position()
  if @rest.get(at)?.is_answer != true { return at }
  @rest.find_where(word => word.is_answer) else at
}

// Returns the rest with the tense moved onto its verb. Returns none if "do" has to stay, since "you
// did juggle" is better than a guess at an unknown verb, and "you did eat and drink" than "you ate
// and drink". An answer's verb never changes.
fn Clause.without_do(self, tense: Tense) -> List<Word>? {
  claim if result is some(new) and slots.has_marker(@rest) { slots.has_marker(new) }
  claim if result is some(new) and @has_positive_verbs() {
    words.negations_among(new) == words.negations_among(@rest)
  }

  at = @verb_position()
  if at == @rest.size { return none }
  if tense == :present and @agreement != :third_singular { return @rest }
  if lexicon.may_join_verbs(@rest) { return none }
  verb = try verbs.find(@rest[at].key, :base)
  form = if tense == :past { verb.past } else { verb.third_singular() }
  if @rest[at].is_answer {
    return if form == @rest[at].key { @rest } else { none }
  }

  var rest = copy @rest
  rest[at] = Word(form)
  rest
}

// Returns none where a negation would say more than "no" did.
pub fn Clause.denied(self) -> List<Word>? {
  require @auxiliary != :absent
  claim if result is some(told) and @is_positive() { words.negations_among(told) == 1 }

  prove terms.negations_in("cannot") == 1
  prove terms.negations_in("not") == 1
  prove terms.negations_in("need") == 0
  negated: List<Word> = match @auxiliary {
    :modal("can") => [Word("cannot")]
    // "You must not" would forbid what "no" only excused.
    :modal("must") => [Word("need"), Word("not")]
    // "You might not" would leave open what "no" ruled out.
    :modal("might") => return none
    else => [Word(@auxiliary.spelling(@agreement)), Word("not")]
  }

  @subject + negated + @rest
}

// Returns the clause with a phrase at a position in its rest.
pub fn Clause.inserting(self, at: Size, phrase: [Word]) -> Clause {
  require at <= @rest.size
  claim if slots.has_marker(phrase) { slots.is_filled(result) }

  Clause { ..self, rest: @rest[..at] + phrase + @rest[at..] }
}
