// Makes questions out of a subject and what's said of it. The right statement is then known without
// any grammar, since it's those two parts with the verb between them.

import fullsentence { Person }
import ./helpers { said }

// How each person says "you" as a subject, and "your".
const voices: List<(Person, Text, Text)> = [
  (:first, "I", "my"),
  (:second, "you", "your"),
  (:third(:they), "they", "their"),
  (:third(:he), "he", "his"),
  (:third(:she), "she", "her"),
]

// Whether a question has to become a statement. None may become a wrong one.
type Outcome = restated | restated_or_repeated | repeated

fn choices(list: Str) -> List<Text> { list.split('|').map(choice => Text(choice.trim())) }

// The statement is in the second person, and has "you" only as the subject of an inner clause.
fn check(question: Str, answer: Str, statement: Str, outcome: Outcome) {
  for (person, you, your) in voices {
    right = statement.replace("your ", "{your} ").replace("you ", "{you} ")
    found = said(question, answer, person)
    if outcome == :repeated {
      expect (question, found) == (question, none)
    } else if outcome == :restated or found is not none {
      expect (question, found) == (question, right)
    }
  }
}

fn check_yes_and_no(verb: Str, subject: Str, predicate: Str, outcome: Outcome) {
  question = "{verb} {subject} {predicate}"
  check(question, "yes", "{subject} {verb} {predicate}", outcome)
  check(question, "no", "{subject} {verb} not {predicate}", outcome)
}

const verdicts = choices("correct|accurate|complete|right|true")

test "a subject keeps the above or below that points to it" {
  subjects = choices("""
    the information|this|this address|the|your date of birth|the total
    |the contact information|your billing address|the meter reading|the information provided
    |the name as shown|the information you gave|what you wrote|the amount due|the price in the table
    |the billing and shipping address|the name, address and date
    """)

  verb = each("is", "was")
  pointer = each("above", "below")
  for subject in subjects {
    for verdict in verdicts {
      check_yes_and_no(verb, "{subject} {pointer}", verdict, :restated)
    }
  }
}

test "an above or below that compares stays after the verb" {
  preposition = each("above", "below")
  for subject in choices("your temperature|the price|it|this|the level of noise") {
    for level in choices("normal|average|zero|38|the limit|the right level|true north") {
      check_yes_and_no("is", subject, "{preposition} {level}", :restated)
    }
  }
}

test "an above or below doesn't pull a predicate into the subject" {
  subject = each("your son", "it", "this")
  for predicate in choices("getting the answers|the one|reading the words|ready and the form") {
    check_yes_and_no("is", subject, "{predicate} above right", :restated_or_repeated)
  }
}
