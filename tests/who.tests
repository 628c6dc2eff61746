import fullsentence { Sentence, restate }
import ./helpers { said }

fn first(question: Str, answer: Str) -> Text? { said(question, answer, :first) }

test first {
  "Who booked your room?", "Ann"                  => "Ann booked my room."
  "Who referred you?", "Dr. Lee"                  => "Dr. Lee referred me."
  "Who travelled with you?", "Bo"                 => "Bo travelled with me."
  "Who lives with you?", "James"                  => "James lives with me."
  "Who lives with you?", "my parents"             => "my parents live with me."
  "Who lives with you?", "a friend of my parents" => "a friend of my parents lives with me."
  "Who's coming?", "Ann and Bo"                   => "Ann and Bo are coming."
  "Who is responsible?", "nobody"                 => "nobody is responsible."
  "Who was in charge?", "Ann"                     => "Ann was in charge."
  "Who will be driving?", "Ann"                   => "Ann will be driving."
  "Who has paid?", "the children"                 => "the children have paid."
  "Who has your key?", "Ann and Bo"               => "Ann and Bo have my key."
  "Who had the key?", "Ann"                       => "Ann had the key."
  "What happened?", "a flood"                     => "a flood happened."
  "Which room has a view?", "12"                  => "Room 12 has a view."
  "Which day works for you?", "Monday"            => "Monday works for me."
  "Which used car did you buy?", "the Fiat"       => "I bought the Fiat."
  "What books do you read?", "novels"             => "I read novels."
  "What has your son eaten?", "nuts"              => "My son has eaten nuts."
  "Who is coming?", "me"                          => none
  "Who cooks and cleans?", "Ann and Bo"           => none
  "Which guest said breakfast was late?", "Ann"   => none
  "Which guest has the room that is free?", "Ann" => "Ann has the room that is free."
  "Who did it?", "Ann"                            => none
  "What a day", "true"                            => none
  "Who's paid?", "Ann"                            => none
}

test "after a person \"of\" something, a verb in -ing falls back only if it's listed" {
  expect restate("Who is the owner of the car driving the van?", "Ann")
    == Sentence { text: "Who is the owner of the car driving the van? Ann", kind: :fallback }
  expect restate("Who is the owner of the car blocking the gate?", "Ann")
    == Sentence { text: "The owner of the car blocking the gate is Ann.", kind: :statement }
}

test "an \"'s\" that stands for \"has\" isn't read as \"is\"" {
  expect said("Who's already paid?", "Ann") is none
  expect said("Where's your son been?", "Lima") is none
}

test "a question that asks for its subject isn't turned round" {
  expect said("How many guests are children?", "two") == "two guests are children."
  expect said("What time is best for you?", "5pm") == "5pm is best for you."
  expect said("Who has a car parked outside?", "Ann") is none
}

test "\"nobody\" or \"never\" after \"must\" doesn't forbid what it only excused" {
  expect said("Who must sign?", "nobody") is none
  expect said("How often must you take it?", "never") is none
}

test "a verb agrees with an answer that's several people" {
  expect first("Who is coming?", "three of us") == "three of us are coming."
  expect first("Who lives with you?", "Parents") == "Parents live with me."
}
