import fullsentence { Person, restate }

pub const persons: List<Person> = [:first, :second, :third(:they), :third(:he), :third(:she)]

// Returns the statement, or none if the question and its answer were just repeated.
pub fn said(question: Str, answer: Str, person: Person = :second) -> Text? {
  sentence = restate(question, answer, person)
  if sentence.kind != :fallback { return sentence.text }
  expect sentence.text == "{question} {answer}"
  none
}

pub fn choices(list: Str) -> List<Text> { list.split('|').map(choice => Text(choice.trim())) }
