import fullsentence { Kind, Person, restate, restate_choice }

pub const persons: List<Person> = [:first, :second, :third(:they), :third(:he), :third(:she)]

// Returns the statement, or none if the question and its answer were just repeated.
pub fn said(question: Str, answer: Str, person: Person = :second) -> Text? {
  sentence = restate(question, answer, person)
  if sentence.kind != :fallback { return sentence.text }
  expect sentence.text == "{question} {answer}"
  none
}

pub fn choices(list: Str) -> List<Text> { list.split('|').map(choice => Text(choice.trim())) }

// The same for a choice, whose options are parted by "|". A sentence has to be of the given kind.
pub fn chose(
  question: Str,
  options: Str,
  answer: Str,
  person: Person = :second,
  kind: Kind = :statement,
) -> Text? {
  sentence = restate_choice(question, choices(options), answer, person)
  if sentence.kind == kind { return sentence.text }
  expect sentence.kind == :fallback and sentence.text == "{question} {answer}"
  none
}
