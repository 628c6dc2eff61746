import ./helpers { counted_nouns, list_of, said }

test "the spec's example" {
  expect said("how many rooms do you need", "three") == "you need three rooms"
  expect said("how many rooms do you need", "three", :first) == "I need three rooms"
  expect said("how many rooms do you need", "three", :third(:she)) == "she needs three rooms"
}

fn rooms(answer: Str) -> Text? { said("How many double rooms do you need?", answer) }

test rooms {
  "0"                        => "You need 0 double rooms."
  "one"                      => "You need one double room."
  "just 1"                   => "You need just 1 double room."
  "maybe one"                => "You need maybe one double room."
  "twenty one"               => "You need twenty one double rooms."
  "1.5"                      => "You need 1.5 double rooms."
  "two or three"             => "You need two or three double rooms."
  "a few"                    => "You need a few double rooms."
  "a couple"                 => "You need a couple of double rooms."
  "two double rooms"         => "You need two double rooms."
  "a double room"            => "You need a double room."
  "two single rooms"         => none
  "two double"               => none
  "$5"                       => none
  "blue"                     => none
  "a"                        => none
  "none"                     => none
  "no"                       => none
  "a couple of double rooms" => "You need a couple of double rooms."
  "two or more"              => "You need two or more double rooms."
  "two at most"              => none
}

fn one(plural: Str) -> Text? { said("How many {plural} do you have?", "one") }

test one {
  "children"          => "You have one child."
  "allergies"         => "You have one allergy."
  "movies"            => "You have one movie."
  "boxes"             => "You have one box."
  "houses"            => "You have one house."
  "buses"             => "You have one bus."
  "TVs"               => "You have one TV."
  "sheep"             => "You have one sheep."
  "pieces of luggage" => "You have one piece of luggage."
  "of your bags"      => "You have one of your bags."
}

test said {
  "How many did you buy?", "two"                      => "You bought two."
  "How many rooms do you need for May?", "two"        => "You need two rooms for May."
  "How many people are you booking for?", "about ten" => "You are booking for about ten people."
  "How many people are coming?", "one"                => "one person is coming."
  "How many cars are parking?", "two"                 => "two cars are parking."
  "How many people live with you?", "one"             => "one person lives with you."
  "How many people are in your party?", "four"        => "There are four people in your party."
  "How many beds are there upstairs?", "one"          => "There is one bed upstairs."
  "How many nights will you stay?", "two"             => "You will stay for two nights."
  "How many nights do you need the room?", "two"      => "You need the room for two nights."
  "How many nights did you book?", "two"              => "You booked two nights."
  "How many nights is your stay?", "two"              => "Your stay is two nights."
  "For how many nights do you need it?", "two"        => "You need it for two nights."
  "How many days a week do you work?", "four days"    => "You work for four days a week."
  "How many years ago did you move?", "two"           => "You moved two years ago."
  "How many times do you visit us per year?", "two"   => "You visit us two times per year."
  "How many miles do you travel?", "5"                => "You travel 5 miles."
  "How much did it cost?", "$1,200"                   => "It cost $1,200."
  "How much do you earn?", "£30,000"                  => "You earn £30,000."
  "How much do you earn?", "€500"                     => "You earn €500."
  "How much do you earn?", "¥500"                     => "You earn ¥500."
  "How much is the room?", "50 euros"                 => "The room is 50 euros."
  "How much do you owe us?", "nothing"                => "You owe us nothing."
  "How much sugar do you take?", "two spoons"         => "You take two spoons of sugar."
  "How much sugar do you take?", "a little"           => "You take a little sugar."
  "How much sugar do you take?", "a lot of sugar"     => "You take a lot of sugar."
  "How much time do you need?", "an hour"             => "You need an hour."
  "How much sugar do you take?", "two"                => none
  "How much do you like it?", "a lot"                 => none
  "How many cigarettes do you smoke a day?", "10"     => "You smoke 10 cigarettes a day."
  "How many times have you been to Peru?", "twice"    => "You have been to Peru twice."
  "How much money do you have?", "a lot"              => "You have a lot of money."
  "How much would you like to withdraw?", "$50"       => "You would like to withdraw $50."
  "How much of it did you eat?", "a bit"              => "You ate a bit of it."
  "How much longer do you need?", "an hour"           => none
}

test "days that are left or lost aren't how long something went on" {
  expect said("How many days do you have left?", "two") == "You have two days left."
  expect said("How many nights did you cancel?", "two") == "You canceled two nights."
}

test "a count of one gets a real singular" {
  expect one("grandchildren") == "You have one grandchild."
  expect one("selfies") == "You have one selfie."
  expect one("BABIES") == "You have one BABY."
  expect said("How many rooms do you need?", "one more") == "You need one more room."
  expect said("How many more rooms do you need?", "one more") == "You need one more room."
}

test "a counted noun agrees with each way of saying a number" {
  (singular, plural) = counted_nouns[each(0..counted_nouns.size)].cut(' ')
  question = "how many {plural else ""} do you have"
  for number in list_of("one|1|just one|at least one|one more|just 1 more") {
    expect said(question, number) == "you have {number} {singular}"
  }

  for number in list_of("two|0|twenty one|two more|one or two|one or more|a few more") {
    expect said(question, number) == "you have {number} {plural else ""}"
  }
}
