// Combines a simple English question and its short answer into a statement, so that "how many rooms
// do you need" and "three" give "you need three rooms".

pub module

import unicode
import ./english/answers

pub type Kind =
  | fallback  // The text is the question followed by its answer.
  | skipped   // There was no answer, and the text is just the question.

pub data Sentence { text: Text, kind: Kind }

Sentence is Shown {
  fn text(self) -> Text { @text }
}

// Says a question and its answer as one sentence. An answer that's none or blank was skipped.
pub fn restate(question: Str, answer: Str?) -> Sentence {
  asked = unicode.trim(question)
  given = answer else ""
  if answers.reply_of(given) == :skipped { return Sentence { text: asked, kind: :skipped } }
  Sentence { text: echo(asked, unicode.trim(given)), kind: :fallback }
}

fn echo(question: Str, answer: Str) -> Text {
  if question.is_empty() { answer } else { "{question} {answer}" }
}
