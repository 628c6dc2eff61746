import ./helpers { list_of, persons, said }

test said {
  "What do you want?", "tea"                        => "You want tea."
  "What would you like to drink with lunch?", "tea" => "You would like to drink tea with lunch."
  "What did you buy for tomorrow?", "milk"          => "You bought milk for tomorrow."
  "What does your son study?", "law"                => "Your son studies law."
  "What are you planning to bring?", "a cake"       => "You are planning to bring a cake."
  "What do you want us to send?", "a map"           => "You want us to send a map."
  "What did you pick up at the desk?", "a key"      => "You picked up a key at the desk."
  "What do you use to shave?", "a razor"            => "You use a razor to shave."
  "What do you call your dog?", "Rex"               => "You call your dog Rex."
  "What can I get you?", "tea"                      => "I can get you tea."
  "Which language do you speak at home?", "Urdu"    => "You speak Urdu at home."
  "Which room did you book?", "12"                  => "You booked room 12."
  "Who did you meet?", "nobody"                     => "You met nobody."
  "Who are you traveling with?", "Ann"              => "You are traveling with Ann."
  "Who are you traveling with?", "with Ann"         => "You are traveling with Ann."
  "Who did you speak to yesterday?", "Will"         => "You spoke to Will yesterday."
  "What are you allergic to?", "nuts"               => "You are allergic to nuts."
  "In which city do you live?", "Lima"              => "You live in Lima."
  "Who are you traveling with?", "alone"            => none
  "Who are you traveling with?", "by myself"        => none
  "What do you do?", "teacher"                      => none
  "What do you think of it?", "great"               => none
  "What is it like?", "great"                       => none
  "What do you need to travel?", "a visa"           => none
  "What do you need to open the door?", "a key"     => none
  "Who do you think will win?", "Ann"               => none
  "What do you want, tea or coffee?", "tea"         => none
  "What don't you eat?", "pork"                     => none
  "What do you want to juggle?", "clubs"            => "You want to juggle clubs."
  "What kind of room would you like?", "a double"   => "You would like a double."
  "What type of cancer did you have?", "skin"       => none
  "Who did you buy it from last week?", "Bo"        => none
  "Who did you order from yesterday?", "Bo"         => none
  "Who did you send the letter?", "Bo"              => none
  "Who do you travel with on Mondays?", "Ann"       => "You travel with Ann on Mondays."
  "Who are you going to cheer?", "Ann"              => none
}

fn first(question: Str, answer: Str) -> Text? { said(question, answer, :first) }

// After "is", the subject may be the whole of the rest.
test first {
  "What's your first name, please?", "Ann"            => "My first name is Ann."
  "Who is your family doctor?", "Dr. Lee"             => "My family doctor is Dr. Lee."
  "Who are you?", "Ann"                               => "I am Ann."
  "What is this room?", "the gym"                     => "This room is the gym."
  "What were your symptoms?", "a cough"               => "My symptoms were a cough."
  "What will your address be next year?", "4 Elm St." => "My address will be 4 Elm St. next year."
  "What is your credit rating?", "700"                => none
  "What is the amount due?", "$5"                     => "The amount due is $5."
  "What is your reason for visiting?", "work"         => "My reason for visiting is work."
  "What is the number of guests attending?", "5"      => "The number of guests attending is 5."
  "What is the street you grew up on?", "Elm"         => "The street I grew up on is Elm."
  "What is your son studying?", "law"                 => "My son is studying law."
  "What is your dog called?", "Rex"                   => "My dog is called Rex."
  "What is your dog allergic to?", "wheat"            => "My dog is allergic to wheat."
  "Who is the second room for?", "Bo"                 => "The second room is for Bo."
  "What is your son juggling?", "clubs"               => none
  "What is the room like?", "great"                   => none
  "What is your name and where do you live?", "Ann"   => none
}

test "an answer keeps its spelling, spacing and punctuation" {
  answer = each("iPhone  15", "ÉCLAIRS", "R&B", "a@b.example", "Ben & Jerry's, vanilla", "寿司")
  expect said("What do you want?", answer) == "You want {answer}."
}

test "a statement has one full stop at most" {
  expect said("What did you buy today?", "Milk.") == "You bought Milk today."
  expect said("Who do you work for?", "Acme Inc.") == "You work for Acme Inc."
  expect said("Who do you work for?", "Yahoo!") == "You work for Yahoo!"
}

test "an answer's own point of view is quoted, and not changed" {
  expect said("Who did you call?", "my sister", :first) == "I called my sister."
  expect said("Who did you call?", "my sister") == `You called "my sister".`
  expect said("Who did you call?", "you", :third(:he)) == `He called "you".`
}

test "an answer that isn't a phrase falls back" {
  answer = each(
    "I don't know",
    "not sure",
    "skip",
    "N/A",
    "-",
    "tea?",
    "I want tea",
    "it's tea",
    "tea is fine",
    "tea, please",
    "yes, tea",
    "tea\ncake",
    "none",
    "yes",
    "no",
  )
  expect said("What do you want?", answer) is none
}

test "a verb in -ing after a person \"of\" something isn't taken into the subject" {
  person = each("owner", "driver", "manager", "holder", "mother", "father", "parent")
  expect said("What is the {person} of the team eating?", "soup") is none
  expect said("Who is the {person} of the building?", "Bo") == "The {person} of the building is Bo."
  expect said("What is the name of the {person} paying?", "Bo")
    == "The name of the {person} paying is Bo."
}

test "an answer's \"my\" is quoted when it's in brackets too" {
  expect said("Who is it for?", "Ann (my sister)") == `It is for "Ann (my sister)".`
}

test "an answer that speaks of a party is quoted, whatever marks are around the pronoun" {
  pronoun = each("me", "my son", "us", "our son", "you", "mine")
  for pattern in list_of(
    "(_)|Ann (_)|Ann(_)|Ann/_|_/Ann|Ann,_|_; Ann|_&Ann|Ann+_|Ann -_|_. Ann|[_]"
  ) {
    answer = pattern.replace("_", pronoun)
    for person in persons {
      quote = if person == :first { "" } else { "\"" }
      expect said("Who is it for?", answer, person) == "It is for {quote}{answer}{quote}."
    }
  }
}

test "an address or a code isn't quoted" {
  answer = each("me@a.example", "a.example/me", "my.name", "I-94", "Mei", "the US")
  expect said("What is it?", answer) == "It is {answer}."
}

test "an answer that's a sentence isn't put inside another" {
  expect said("What do you want?", "tea would be nice") is none
  expect said("What happened?", "the car stalled") is none
}
