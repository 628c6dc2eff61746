import ./helpers { said }

fn first(question: Str, answer: Str) -> Text? { said(question, answer, :first) }

test first {
  "How will you pay?", "credit card"            => "I will pay by credit card."
  "How did you pay?", "cash"                    => "I paid in cash."
  "How do you get to work?", "on foot"          => "I get to work on foot."
  "How should we contact you?", "email"         => "You should contact me by email."
  "How did you hear about us?", "from a friend" => "I heard about you from a friend."
  "How did you sleep last night?", "very well"  => "I slept very well last night."
  "How are you today?", "fine"                  => "I am fine today."
  "How was the food?", "really delicious"       => "The food was really delicious."
  "How was your stay?", "5"                     => none
  "How did you hear about us?", "a friend"      => none
  "How about tea?", "great"                     => none
  "Why did you cancel?", "because of the rain"  => "I canceled because of the rain."
  "Why did you cancel?", "the weather"          => "I canceled because of the weather."
  "Why did you cancel?", "illness"              => "I canceled because of illness."
  "Why did you cancel?", "I was sick"           => "I canceled because I was sick."
  "Why are you calling?", "to book a room"      => "I am calling to book a room."
  "Why is your son absent?", "he's ill"         => "My son is absent because he's ill."
  "Why did you cancel?", "sick"                 => none
  "Why did you cancel?", "was sick"             => none
  "Why did you cancel?", "I don't know"         => none
  "Why didn't you come?", "illness"             => none
  "How did you get here?", "foot"               => "I got here on foot."
  "How did you get here?", "walking"            => "I got here by walking."
}

test "a reason in the answerer's voice is quoted" {
  expect said("Why are you leaving?", "I'm tired") == `You are leaving because "I'm tired".`
}
