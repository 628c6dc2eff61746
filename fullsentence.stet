// Combines a simple English question and its short answer into a statement, so that "how many rooms
// do you need" and "three" give "you need three rooms".

pub module

must not panic

import unicode
import ./english/answers
import ./english/choices
import ./english/lists { Listing }
import ./english/open
import ./english/parties
import ./english/picks
import ./english/pronouns
import ./english/slots { Frame }
import ./english/words { negation_count }
import ./english/yes_no
import ./terms

// How a statement speaks of whoever answered: `:first` ("I"), `:second` ("you"), or `:third` with
// a Pronoun, which is `:they`, `:he` or `:she`.
pub type Person = pronouns.Person
pub type Pronoun = pronouns.Pronoun

pub type Kind =
  | confirmation  // The text is a statement made from a yes.
  | denial        // The text is a statement made from a no.
  | statement     // The text is a statement that has the answer in it.
  | fallback      // The text is the question followed by its answer.
  | skipped       // There was no answer, and the text is just the question.

pub data Sentence { text: Text, kind: Kind }

Sentence is Shown {
  fn text(self) -> Text { @text }
}

// Says a question and its answer as one sentence. An answer that's none or blank was skipped. A
// finished sentence gets a capital and a full stop even if its question had neither.
pub fn restate(
  question: Str,
  answer: Str?,
  person: Person = :second,
  is_finished: Bool = false,
) -> Sentence {
  claim terminates

  spec is_yes = terms.is_yes(answer else "")
  spec is_no = terms.is_no(answer else "")
  spec question_text = unicode.trim(question)
  spec answer_text = unicode.trim(answer else "")

  claim (result.kind == :skipped) == answer_text.is_empty()
  claim match result.kind {
    :confirmation => is_yes and terms.negations_in(result.text) == 0
    :denial => is_no and terms.negations_in(result.text) == 1
    :statement => not (is_yes or is_no) and result.text.contains(answers.wording(answer else ""))
    :fallback => result.text
      == if question_text.is_empty() { answer_text } else { question_text + " " + answer_text }
    :skipped => result.text == question_text
  }

  claim if terms.negations_in(question_text) > 0 { result.kind is :fallback | :skipped }
  claim if is_finished and result.kind is :statement | :confirmation | :denial {
    terms.has_stop(result.text)
  }

  sentence_of(question, answer else "", is_finished, (asked, given, reply) => {
    if reply == :other {
      from_wording(asked, answers.wording(given), person)
    } else {
      from_yes_or_no(asked, reply == :yes, person)
    }
  })
}

// The same for a question that offers a choice, whose options are given in order.
pub fn restate_choice(
  question: Str,
  options: [Text],
  answer: Str?,
  person: Person = :second,
  is_finished: Bool = false,
) -> Sentence {
  claim terminates

  spec said = answer else ""
  spec question_text = unicode.trim(question)
  spec answer_text = unicode.trim(said)

  claim (result.kind == :skipped) == answer_text.is_empty()
  claim match result.kind {
    :confirmation =>
      (terms.is_yes(said) or terms.is_both_or_all(said)) and terms.negations_in(result.text) == 0
    :denial => terms.negations_in(result.text) == 1
      and (terms.is_no(said)
        or (terms.is_neither_or_none(said) and lists.search(question_text, options) is :once(_)))
    :statement => picks.menu_of(options) is some(menu)
      and menu.pick(answer_text) is some(pick)
      and answer_text.starts_with(pick.wording)
      and result.text.contains(pick.wording)
    :fallback => result.text
      == if question_text.is_empty() { answer_text } else { question_text + " " + answer_text }
    :skipped => result.text == question_text
  }

  claim if terms.negations_in(question_text) > 0 { result.kind is :fallback | :skipped }
  claim if options.size < 2 or options.any(option => unicode.trim(option).is_empty()) {
    result.kind is :fallback | :skipped
  }

  claim if is_finished and result.kind is :statement | :confirmation | :denial {
    terms.has_stop(result.text)
  }

  sentence_of(question, answer else "", is_finished, (asked, given, _) => {
    from_choice(asked, options, given, person)
  })
}

// The steps that both calls share. A draft is only asked for where there's an answer and the
// question isn't negative, and without one the sentence falls back.
inline fn sentence_of(
  question: Str,
  answer: Str,
  is_finished: Bool,
  draft_of: fn(Str, Str, answers.Reply) -> Draft?,
) -> Sentence {
  asked = unicode.trim(question)
  reply = answers.reply_of(answer)
  if reply == :skipped { return Sentence { text: asked, kind: :skipped } }
  if negation_count(asked) == 0 and draft_of(asked, answer, reply) is some(draft) {
    return draft.sentence(is_finished)
  }

  Sentence { text: echo(asked, unicode.trim(answer)), kind: :fallback }
}

// A finished sentence says what the plain one says.
pub proof fn finishing_keeps_the_words(question: Str, answer: Str?, person: Person) {
  claim says_the_same(
    restate(question, answer, person, is_finished: true),
    restate(question, answer, person),
  )
}

pub proof fn finishing_keeps_a_choice(
  question: Str,
  options: [Text],
  answer: Str?,
  person: Person,
) {
  claim says_the_same(
    restate_choice(question, options, answer, person, is_finished: true),
    restate_choice(question, options, answer, person),
  )
}

spec fn says_the_same(finished: Sentence, plain: Sentence) -> Bool {
  finished.kind == plain.kind and terms.is_same_wording(finished.text, plain.text)
}

// A plain statement, confirmation or denial.
data Draft { text: Text, kind: Kind, begins_with_answer: Bool = false }

// Whether the text has this wording, in a place where finishing can't give it a capital.
spec fn Draft.keeps(self, wording: Str) -> Bool {
  if @begins_with_answer {
    @text.contains(wording)
  } else {
    @text.size > 0 and @text.bytes[1..].contains(wording)
  }
}

fn Draft.sentence(self, is_finished: Bool) -> Sentence {
  claim result.kind == @kind and terms.negations_in(result.text) == terms.negations_in(@text)
  claim every wording: Text {
    if @keeps(wording) { result.text.contains(wording) }
  }

  claim terms.is_same_wording(result.text, @text)
  claim if is_finished { terms.has_stop(result.text) } else { result.text == @text }

  if not is_finished { return Sentence { text: @text, kind: @kind } }

  // An answer's letters never change, since a capital could spoil an address, a name or a code.
  text = if @begins_with_answer { @text } else { capitalized(@text) }
  proof terms.negations_add_up(text, '.', "")
  Sentence { text: text + missing_stop(text), kind: @kind }
}

fn from_choice(question: Str, options: [Text], answer: Str, person: Person) -> Draft? {
  claim if result is some(draft) {
    picks.menu_of(options) is some(menu) and match draft.kind {
      :confirmation => (terms.is_yes(answer) or terms.is_both_or_all(answer))
        and terms.negations_in(draft.text) == 0
      :denial => terms.negations_in(draft.text) == 1
        and (terms.is_no(answer)
          or (terms.is_neither_or_none(answer) and lists.search(question, options) is :once(_)))
      :statement => menu.pick(unicode.trim(answer)) is some(pick) and draft.keeps(pick.wording)
      :fallback | :skipped => false
    }
  }

  match try choices.reading_of(question, options, answer) {
    :yes => from_yes_or_no(question, true, person)
    :no => from_yes_or_no(question, false, person)
    :sweep(listing, sweep) => from_sweep(question, listing, sweep, person)
    :pick(pick, place) if choices.refuses(pick, place, options, person) => none
    :pick(pick, :unlisted) => from_wording(question, pick.wording, person)
    :pick(pick, :closing(listing)) =>
      from_wording(try listing.question_without_list(), pick.wording, person)
    :pick(pick, :inside(listing, asked)) =>
      statement_of(question, try choices.frame(listing, asked, pick, person), pick.wording)
  }
}

fn from_sweep(question: Str, listing: Listing, sweep: answers.Sweep, person: Person) -> Draft? {
  claim if result is some(draft) {
    draft.kind == (if sweep == :no_option { :denial } else { :confirmation })
      and terms.negations_in(draft.text) == if sweep == :no_option { 1 } else { 0 }
  }

  match sweep {
    :no_option if choices.is_in_subject(listing, listing.text()) => none
    :no_option => from_yes_or_no(question, false, person)
    :both if listing.items.size != 2 => none
    :both | :all => {
      // The new "and" is in lower case, and would hide that the question was all in capitals.
      _ = try parties.words_to_retell(question, person)
      from_yes_or_no(try choices.question_of_all(listing), true, person)
    }
  }
}

fn from_yes_or_no(question: Str, is_yes: Bool, person: Person) -> Draft? {
  claim if result is some(draft) {
    terms.negations_in(draft.text) == if is_yes { 0 } else { 1 }
  }

  asked = try parties.words_to_retell(question, person)
  statement = words.join(try yes_no.statement(asked, is_yes, person))
  text = capitalized_like(question, statement) + full_stop(question, statement)
  prove terms.negations_in(text) == terms.negations_in(statement) by {
    terms.negations_add_up(capitalized_like(question, statement), '.', "")
  }

  Draft { text, kind: if is_yes { :confirmation } else { :denial } }
}

fn from_wording(question: Str, wording: Str, person: Person) -> Draft? {
  frame = try open.frame(try parties.words_to_retell(question, person), wording, person)
  statement_of(question, frame, wording)
}

fn statement_of(question: Str, frame: Frame, wording: Str) -> Draft {
  claim result.kind == :statement and result.keeps(wording)

  statement = capitalized_like(question, frame.before) + wording + frame.after
  text = statement + full_stop(question, statement)
  prove appears_at(text, wording, frame.before.size)
  Draft { text, kind: :statement, begins_with_answer: frame.before.is_empty() }
}

fn capitalized_like(question: Str, text: Str) -> Text {
  claim terms.negations_in(result) == terms.negations_in(text)

  if question.get(0) is some('A'..='Z') { capitalized(text) } else { text }
}

fn capitalized(text: Str) -> Text {
  claim terms.negations_in(result) == terms.negations_in(text)
  claim result == text or result == terms.with_capital(text)

  // A word with a capital inside it, such as "iPhone", is left alone.
  (word, _) = text.cut(' ')
  if word != word.lower_ascii() or text.get(0) is not some('a'..='z') { return text }
  proof terms.capital_keeps_negations(text[0], text[1..])
  text[..1].upper_ascii() + text[1..]
}

// A plain statement gets a full stop if its question had a question mark.
fn full_stop(question: Str, statement: Str) -> Str {
  if question.ends_with("?") { missing_stop(statement) } else { "" }
}

fn missing_stop(statement: Str) -> Str {
  claim result == if terms.has_stop(statement) { "" } else { "." }

  if statement.trim_suffix("\"").last_bytes(1) is "." | "!" { "" } else { "." }
}

fn echo(question: Str, answer: Str) -> Text {
  if question.is_empty() { answer } else { "{question} {answer}" }
}
