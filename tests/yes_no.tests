import ./helpers { said }

fn yes(question: Str) -> Text? { said(question, "yes") }
fn no(question: Str) -> Text? { said(question, "no") }

test yes {
  "do you smoke"              => "you smoke"
  "Do you need a room?"       => "You need a room."
  "Does it work?"             => "It works."
  "Does she usually fly?"     => "She usually flies."
  "Did you sleep well?"       => "You slept well."
  "Did you juggle?"           => "You did juggle."
  "Did you eat and drink?"    => "You did eat and drink."
  "Do you?"                   => "You do."
  "Are you over 18?"          => "You are over 18."
  "Is there a lift?"          => "There is a lift."
  "Have you paid?"            => "You have paid."
  "Have you a car?"           => "You have a car."
  "Would you like breakfast?" => "You would like breakfast."
  "Do you live in the U.S.?"  => "You live in the U.S."
}

test no {
  "Do you smoke?"                   => "You do not smoke."
  "Does it work?"                   => "It does not work."
  "Did you sleep well?"             => "You did not sleep well."
  "Were you late?"                  => "You were not late."
  "Have you a car?"                 => "You do not have a car."
  "Do you have a cat, dog or bird?" => "You do not have a cat, dog or bird."
  "Can you swim?"                   => "You cannot swim."
  "Must you leave?"                 => "You need not leave."
  "Might you come?"                 => none
}

test "a negative question falls back" {
  question = each(
    "Don't you smoke?",
    "Do you not smoke?",
    "Have you never flown?",
    "Do you have no pets?",
    "Do you smoke or not?",
    "Do you think it isn’t fair?",
  )
  expect said(question, each("yes", "no")) is none
}

test "an unrecognized form falls back" {
  question = each(
    "You smoke?",
    "Smoker?",
    "Do",
    "Do it to me",
    "Do you and Ann smoke?",
    "Do you smoke, and do you drink?",
    "Do you smoke? How much?",
    "How many rooms do you need?",
  )
  expect said(question, each("yes", "no")) is none
}

test "a second question after \"if so\" falls back" {
  expect no("Do you smoke, and if so how much?") is none
  expect yes("Do you drink, and if so how often?") is none
}

test "a yes-or-no question with another answer falls back" {
  expect said("Do you smoke?", each("sometimes", "no idea", "yes, cigars", "0")) is none
}

test "a \"like\" that may be the verb isn't taken into the subject" {
  expect no("Would your guest like a wake-up call?") is none
  expect no("Do guests like Ann arrive late?") == "Guests like Ann do not arrive late."
}

test "a follow-up that begins with a preposition or a request falls back" {
  expect no("Do you smoke, and for how long?") is none
  expect no("Have you been ill, if yes please give details?") is none
}

test "\"or\" doesn't make a question fall back, and nor does \"non-\"" {
  expect yes("Are you married or single?") == "You are married or single."
  expect no("Do you smoke or drink?") == "You do not smoke or drink."
  expect no("Are you a non-smoker?") == "You are not a non-smoker."
}
