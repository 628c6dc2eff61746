// A hotel's booking form reads back what a guest told it, and then writes a note for the staff.

import fullsentence { restate }

// The guest skipped the last question.
const form: List<(Text, Text?)> = [
  ("How many rooms do you need?", "one"),
  ("When do you arrive?", "May 5"),
  ("How will you pay?", "card"),
  ("Have you ever stayed with us?", "no"),
  ("Don't you want breakfast?", "yes"),
  ("Do you have any allergies?", none),
]

fn main() {
  Console.print("Please check:")
  for (question, answer) in form {
    sentence = restate(question, answer)
    if sentence.kind != :skipped { Console.print("  {sentence}") }
  }

  Console.print("For the front desk:")
  for (question, answer) in form {
    sentence = restate(question, answer, :third(:she))
    Console.print(
      if sentence.kind == :skipped { "  Still to ask: {sentence}" } else { "  {sentence}" }
    )
  }
}
