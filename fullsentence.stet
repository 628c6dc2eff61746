// Combines a simple English question and its short answer into a statement, so that "how many rooms
// do you need" and "three" give "you need three rooms".

pub module

must not panic

import unicode
import ./english/answers
import ./english/choices
import ./english/lists { Listing }
import ./english/open
import ./english/picks { Pick }
import ./english/viewpoint
import ./english/words { negation_count }
import ./english/yes_no
import ./terms

// How a statement speaks of whoever answered: `:first` ("I"), `:second` ("you"), or `:third` with
// a Pronoun, which is `:they`, `:he` or `:she`.
pub type Person = viewpoint.Person
pub type Pronoun = viewpoint.Pronoun

pub type Kind =
  | confirmation  // The text is a statement made from a yes.
  | denial        // The text is a statement made from a no.
  | statement     // The text is a statement that has the answer in it.
  | fallback      // The text is the question followed by its answer.
  | skipped       // There was no answer, and the text is just the question.

pub data Sentence { text: Text, kind: Kind }

Sentence is Shown {
  fn text(self) -> Text { @text }
}

// Says a question and its answer as one sentence. An answer that's none or blank was skipped. A
// finished sentence gets a capital and a full stop even if its question had neither.
pub fn restate(
  question: Str,
  answer: Str?,
  person: Person = :second,
  is_finished: Bool = false,
) -> Sentence {
  claim terminates

  spec is_yes = terms.is_yes(answer else "")
  spec is_no = terms.is_no(answer else "")
  spec question_text = unicode.trim(question)
  spec answer_text = unicode.trim(answer else "")

  claim (result.kind == :skipped) == answer_text.is_empty()
  claim match result.kind {
    :confirmation => is_yes and terms.negations_in(result.text) == 0
    :denial => is_no and terms.negations_in(result.text) == 1
    :statement => not (is_yes or is_no) and result.text.contains(answers.wording(answer else ""))
    :fallback => result.text
      == if question_text.is_empty() { answer_text } else { question_text + " " + answer_text }
    :skipped => result.text == question_text
  }

  claim if terms.negations_in(question_text) > 0 { result.kind is :fallback | :skipped }

  asked = unicode.trim(question)
  given = answer else ""
  statement: Sentence? = match answers.reply_of(given) {
    :skipped => return Sentence { text: asked, kind: :skipped }
    _ if negation_count(asked) > 0 => none
    :yes => from_yes_or_no(asked, true, person, is_finished)
    :no => from_yes_or_no(asked, false, person, is_finished)
    :other => from_wording(asked, answers.wording(given), person, is_finished)
  }

  statement else Sentence { text: echo(asked, unicode.trim(given)), kind: :fallback }
}

// The same for a question that offers a choice, whose options are given in order.
pub fn restate_choice(
  question: Str,
  options: [Text],
  answer: Str?,
  person: Person = :second,
  is_finished: Bool = false,
) -> Sentence {
  claim terminates

  spec said = answer else ""
  spec question_text = unicode.trim(question)
  spec answer_text = unicode.trim(said)

  claim (result.kind == :skipped) == answer_text.is_empty()
  claim match result.kind {
    :confirmation =>
      (terms.is_yes(said) or terms.is_both_or_all(said)) and terms.negations_in(result.text) == 0
    :denial => terms.negations_in(result.text) == 1
      and (terms.is_no(said)
        or (terms.is_neither_or_none(said) and lists.search(question_text, options) is :once(_)))
    :statement => picks.menu_of(options) is some(menu)
      and menu.pick(answer_text) is some(pick)
      and answer_text.starts_with(pick.wording)
      and result.text.contains(pick.wording)
    :fallback => result.text
      == if question_text.is_empty() { answer_text } else { question_text + " " + answer_text }
    :skipped => result.text == question_text
  }

  claim if terms.negations_in(question_text) > 0 { result.kind is :fallback | :skipped }
  claim if options.size < 2 or options.any(option => unicode.trim(option).is_empty()) {
    result.kind is :fallback | :skipped
  }

  asked = unicode.trim(question)
  given = answer else ""
  if answers.reply_of(given) == :skipped { return Sentence { text: asked, kind: :skipped } }
  statement = if negation_count(asked) > 0 {
    none
  } else {
    from_choice(asked, options, given, person, is_finished)
  }

  statement else Sentence { text: echo(asked, unicode.trim(given)), kind: :fallback }
}

fn from_choice(
  question: Str,
  options: [Text],
  answer: Str,
  person: Person,
  is_finished: Bool,
) -> Sentence? {
  claim if result is some(sentence) {
    picks.menu_of(options) is some(menu) and match sentence.kind {
      :confirmation => (terms.is_yes(answer) or terms.is_both_or_all(answer))
        and terms.negations_in(sentence.text) == 0
      :denial => terms.negations_in(sentence.text) == 1
        and (terms.is_no(answer)
          or (terms.is_neither_or_none(answer) and lists.search(question, options) is :once(_)))
      :statement =>
        menu.pick(unicode.trim(answer)) is some(pick) and sentence.text.contains(pick.wording)
      :fallback | :skipped => false
    }
  }

  pick = (try picks.menu_of(options)).pick(unicode.trim(answer))
  match lists.search(question, options) {
    :twice => none
    :absent => from_unlisted(question, answer, try pick, person, is_finished)
    :once(listing) if not choices.is_yes_or_no_question(listing) => {
      // Without options too, a yes or a no doesn't answer "which".
      if answers.reply_of(answer) != :other { return none }
      from_wording(try listing.question_without_list(), (try pick).wording, person, is_finished)
    }
    :once(listing) if pick is some(picked) and not choices.is_yes_or_no(picked, options) => {
      (before, after) = try choices.frame(listing, picked, person)
      statement_of(question, before, picked.wording, after, is_finished)
    }
    :once(listing) =>
      from_sweep(question, listing, try answers.sweep_of(answer), person, is_finished)
  }
}

fn from_unlisted(
  question: Str,
  answer: Str,
  pick: Pick,
  person: Person,
  is_finished: Bool,
) -> Sentence? {
  match answers.reply_of(answer) {
    :yes => from_yes_or_no(question, true, person, is_finished)
    :no => from_yes_or_no(question, false, person, is_finished)
    :other | :skipped => from_wording(question, pick.wording, person, is_finished)
  }
}

fn from_sweep(
  question: Str,
  listing: Listing,
  sweep: answers.Sweep,
  person: Person,
  is_finished: Bool,
) -> Sentence? {
  claim if result is some(sentence) {
    sentence.kind == (if sweep == :no_option { :denial } else { :confirmation })
      and terms.negations_in(sentence.text) == if sweep == :no_option { 1 } else { 0 }
  }

  match sweep {
    :no_option if choices.is_in_subject(listing, listing.text()) => none
    :no_option => from_yes_or_no(question, false, person, is_finished)
    :both if listing.items.size != 2 => none
    :both | :all => {
      // The new "and" is in lower case, and would hide that the question was all in capitals.
      _ = try viewpoint.words_to_retell(question, person)
      from_yes_or_no(try choices.question_of_all(listing), true, person, is_finished)
    }
  }
}

fn from_yes_or_no(question: Str, is_yes: Bool, person: Person, is_finished: Bool) -> Sentence? {
  claim if result is some(sentence) {
    terms.negations_in(sentence.text) == if is_yes { 0 } else { 1 }
  }

  asked = try viewpoint.words_to_retell(question, person)
  statement = words.join(try yes_no.statement(asked, is_yes, person))
  text = capitalized(question, statement, is_finished) + full_stop(question, statement, is_finished)
  proof terms.negations_add_up(capitalized(question, statement, is_finished), '.', "")
  Sentence { text, kind: if is_yes { :confirmation } else { :denial } }
}

fn from_wording(question: Str, wording: Str, person: Person, is_finished: Bool) -> Sentence? {
  (before, after) = try open.frame(try viewpoint.words_to_retell(question, person), wording, person)
  statement_of(question, before, wording, after, is_finished)
}

fn statement_of(
  question: Str,
  before: Str,
  wording: Str,
  after: Str,
  is_finished: Bool,
) -> Sentence {
  claim result.kind == :statement and result.text.contains(wording)

  // Even a finished sentence gives its answer no capital, which could spoil an address or a code.
  statement = capitalized(question, before, is_finished) + wording + after
  Sentence { text: statement + full_stop(question, statement, is_finished), kind: :statement }
}

// A statement gets a capital if it's finished, or its question had one.
fn capitalized(question: Str, text: Str, is_finished: Bool) -> Text {
  claim terms.negations_in(result) == terms.negations_in(text)

  if not (is_finished or question.get(0) is some('A'..='Z')) { return text }

  // A word with a capital inside it, such as "iPhone", is left alone.
  (word, _) = text.cut(' ')
  if word != word.lower_ascii() or text.get(0) is not some('a'..='z') { return text }
  proof terms.capital_keeps_negations(text[0], text[1..])
  text[..1].upper_ascii() + text[1..]
}

// A statement gets a full stop if it's finished, or its question had a question mark.
fn full_stop(question: Str, statement: Str, is_finished: Bool) -> Str {
  has_stop = statement.trim_suffix("\"").last_bytes(1) is "." | "!"
  if (is_finished or question.ends_with("?")) and not has_stop { "." } else { "" }
}

fn echo(question: Str, answer: Str) -> Text {
  if question.is_empty() { answer } else { "{question} {answer}" }
}
