// A hotel's booking form reads back what a guest told it, and then writes a note for the staff.

import fullsentence { Person, Sentence, restate, restate_choice }

data Field { question: Text, options: List<Text>? = none, answer: Text? }

// The guest skipped the last question.
const form: List<Field> = [
  Field { question: "How many rooms do you need?", answer: "one" },
  Field {
    question: "Do you want a single or a double room?",
    options: ["single", "double"],
    answer: "double, please",
  },
  Field { question: "When do you arrive?", answer: "May 5" },
  Field { question: "How will you pay?", answer: "card" },
  Field { question: "Have you ever stayed with us?", answer: "no" },
  Field { question: "Don't you want breakfast?", answer: "yes" },
  Field { question: "Do you have any allergies?", answer: none },
]

fn Field.read_back(self, person: Person) -> Sentence {
  options = @options else return restate(@question, @answer, person)
  restate_choice(@question, options, @answer, person)
}

fn main() {
  Console.print("Please check:")
  for field in form {
    sentence = field.read_back(:second)
    if sentence.kind != :skipped { Console.print("  {sentence}") }
  }

  Console.print("For the front desk:")
  for field in form {
    sentence = field.read_back(:third(:she))
    Console.print(
      if sentence.kind == :skipped { "  Still to ask: {sentence}" } else { "  {sentence}" }
    )
  }
}
