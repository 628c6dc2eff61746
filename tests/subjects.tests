import fullsentence { Sentence, restate }
import ./helpers { said }

// A denial's "not" shows where the subject was taken to end.
fn denial(question: Str) -> Text? { said(question, "no") }

test denial {
  "Does your dog need help?"                  => "Your dog does not need help."
  "Does your phone work?"                     => "Your phone does not work."
  "Does the hotel car park have lights?"      => "The hotel car park does not have lights."
  "Does Dr. Ann Lee smoke?"                   => "Dr. Ann Lee does not smoke."
  "Does the room on the left have a view?"    => "The room on the left does not have a view."
  "Does your son's best friend usually cook?" => "Your son's best friend does not usually cook."
  "Does this include breakfast?"              => "This does not include breakfast."
  "Will the return flight be late?"           => "The return flight will not be late."
  "Has your home address changed?"            => "Your home address has not changed."
  "Has the room cost been paid?"              => "The room cost has not been paid."
  "Is breakfast included?"                    => "Breakfast is not included."
  "Is iCloud working?"                        => "iCloud is not working."
  "Is this your first visit?"                 => "This is not your first visit."
  "Is this correct?"                          => "This is not correct."
  "Is this room free?"                        => "This room is not free."
  "Is your hotel room very quiet?"            => "Your hotel room is not very quiet."
  "Is your room close to the lift?"           => "Your room is not close to the lift."
  "Is your date of birth correct?"            => "Your date of birth is not correct."
  "Is your son bringing food?"                => "Your son is not bringing food."
  "Is your son a student?"                    => "Your son is not a student."
  "Is your dog sociable?"                     => "Your dog is not sociable."
  "Is your first name Mary Ann?"              => "Your first name is not Mary Ann."
  "Is your car in the garage?"                => "Your car is not in the garage."
  "Is the car in the garage insured?"         => "The car in the garage is not insured."
}

test "a noun's verb gets its tense" {
  expect said("Does your partner have a key?", "yes") == "Your partner has a key."
  expect said("Do your children study?", "yes") == "Your children study."
  expect said("Did the parcel come?", "yes") == "The parcel came."
}

test "a subject with no clear end falls back" {
  question = each(
    "Does your dog bark?",
    "Does your employer subsidise travel?",
    "Does your insurance cover travel?",
    "Does the hotel stay in Paris include breakfast?",
    "Does your son object to hard work?",
    "Is the room booked by Ann clean?",
    "Is the room you booked clean?",
    "Is your son fond of big dogs?",
    "Is the room on the left a double?",
    "Is your company billing address in Ohio?",
    "Have a nice day",
    "Will Smith?",
  )
  expect said(question, each("yes", "no")) is none
}

test "a closing \"above correct\" is split between the subject and what's said of it" {
  expect said("Is the information above correct?", "yes") == "The information above is correct."
  expect denial("Are the details below correct?") == "The details below are not correct."
  expect said("Is your temperature above normal?", "yes") == "Your temperature is above normal."
  expect denial("Is your income below average?") == "Your income is not below average."
}

test "a no about some of what's above denies it of all" {
  expect denial("Is any of the information above true?") == "None of the information above is true."
  expect denial("Is anything below correct?") == "Nothing below is correct."
  expect denial("Is at least one of the statements above true?") is none
  expect denial("Is all of the above correct?") is none
  expect said("Is all of the above correct?", "yes") == "All of the above is correct."
}

test "an open question's subject keeps its \"below\" too" {
  expect said("When was the form below complete?", "May") == "The form below was complete in May."
}

test "a word that may be a noun or a verb in -ing falls back after the subject's noun" {
  expect said("Is the product meeting your needs?", "no", :first) is none
  expect denial("Is your child spending the night?") is none
  expect said("What is your child reading?", "Matilda") is none
}

test "such a word is still read where there's no doubt" {
  expect said("Is your hotel booking confirmed?", "no", :third(:she))
    == "Her hotel booking is not confirmed."
  expect said("Are you booking the room?", "yes", :first) == "I am booking the room."
}

test "after a noun that follows \"of\", such a word is refused only if it may have an object" {
  expect denial("Is the quality of the product meeting your needs?") is none
  expect said("Why is the quality of the product meeting your needs?", "for now") is none
  expect restate("What is the date of your hotel booking?", "May 5")
    == Sentence { text: "The date of your hotel booking is May 5.", kind: :statement }
}

test "a closing participle may be what's said of the subject" {
  expect denial("Is the person driving the car insured?") is none
  expect said("Is your son getting married?", "yes") == "Your son is getting married."
}

test "a measure and its adjective are both said of the subject" {
  expect denial("Is your son 18 years old?") == "Your son is not 18 years old."
  expect denial("Is flight 123 two hours late?") == "Flight 123 is not two hours late."
  expect denial("Is the room for guests over 18 years old?") is none
  expect said("Is the driver over 21 years old?", "yes") == "The driver is over 21 years old."
}
