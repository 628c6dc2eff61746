import fullsentence { restate }

// Returns the statement, or none if the question and its answer were just repeated.
pub fn said(question: Str, answer: Str) -> Text? {
  sentence = restate(question, answer)
  if sentence.kind != :fallback { return sentence.text }
  expect sentence.text == "{question} {answer}"
  none
}
