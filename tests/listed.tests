// Yes-or-no questions that list their options, and answers that pick among them.

import ./helpers { chose, persons }

test "the answer takes the list's place" {
  question = "Would you like green tea or coffee?"
  options = "green tea|coffee"
  expect chose(question, options, "coffee") == "You would like coffee."
  expect chose(question, options, "Green Tea, please.") == "You would like Green Tea."
  expect chose(question, options, "green   tea", :first) == "I would like green   tea."
  expect chose(question, options, each("yes", "either", "tea", "juice please")) is none
  expect chose("Is your car petrol, diesel or electric?", "petrol|diesel|electric", "diesel")
    == "Your car is diesel."
  expect chose("Is Monday or Tuesday better?", "Monday|Tuesday", "Tuesday") == "Tuesday is better."
}

test "so do several options" {
  question = "Would you like soup, salad or fish and chips?"
  options = "soup|salad|fish and chips"
  expect chose(question, options, "fish and chips") == "You would like fish and chips."
  expect chose(question, options, "salad and soup") == "You would like salad and soup."
  expect chose(question, options, each("Both", "soup and soup", "soup and bread")) is none
}

test "only commas, \"or\" and articles may stand between the options" {
  options = "soup|salad|fish"
  list =
    each("SOUP, Salad, or fish", "soup or salad or fish", "soup salad or fish", "soup,salad,fish")
  expect chose("Do you want {list} today?", options, "salad") == "You want salad today."
  other = each(
    "soup, salad and fish",
    "soup, green salad or fish",
    "soup/salad/fish",
    "soup or fish",
    "soup, salad or fishcakes",
    "soup, salad or fish-cakes",
    "soup, salad or fish's eggs",
    "pea-soup, salad or fish",
  )
  expect chose("Do you want {other} today?", options, "salad") is none
}

test "a question falls back unless it lists its options just once" {
  expect chose("Would you like tea or coffee?", each("tea", "tea|Tea", "coffee|tea"), "tea") is none
  expect chose("Do you want tea or coffee after tea or coffee?", "tea|coffee", "tea") is none
  expect chose("Do you want tea or coffee after your tea?", "tea|coffee", "coffee")
    == "You want coffee after your tea."
  expect chose("Do you want 9:30 or 45?", "30|45", "30") is none
}

test "a negation in an option makes the question negative" {
  expect chose(
    "Do you want milk or no milk?",
    "milk|no milk",
    each("milk", "no milk", "no", "both"),
  ) is none
}

test "an option takes its own article, unless the answer brings one" {
  question = "Do you want a single or a double room?"
  options = each("single|double", "a single|a double")
  expect chose(question, options, "double", :third(:she)) == "She wants a double room."
  expect chose(question, options, "the double") == "You want the double room."
  expect chose(question, options, "The single") == "You want The single room."
  expect chose("Do you want a pear or the apple?", "pear|apple", "apple and pear")
    == "You want the apple and pear."
}

test "an article before the list is shared, and goes by the option's first letter" {
  expect chose("Do you want a window or aisle seat?", "window|aisle", each("aisle", "an aisle"))
    == "You want an aisle seat."
  question = "Do you want an hour, day, Evening or été?"
  answer = each("an hour", "a day", "an evening", "an été")
  expect chose(question, "hour|day|evening|été", answer.cut(' ').1 else "") == "You want {answer}."
  expect chose("Do you want the window or aisle?", "window|aisle", "aisle") == "You want the aisle."
}

test "an article isn't shared if it's a part of the first option, or comes after it" {
  question = "Would you like a coffee or water?"
  expect chose(question, "a coffee|water", "water") == "You would like water."
  expect chose(question, "a coffee|water", "coffee") == "You would like a coffee."
  expect chose("Do you want tea, a cake or jam?", "tea|cake|jam", "jam") == "You want jam."
}

test "the letter A isn't taken for an article" {
  question = "Did you get an A or a B?"
  expect chose(question, "A|B", "A") == "You got an A."
  expect chose(question, "A|B", "B.") == "You got a B."
  expect chose("Do you want plan A or B today?", "A|B", "B") == "You want plan B today."
  expect chose("Do you want plan B A or C?", "B|A|C", "A and C") == "You want plan A and C."
  expect chose("Will you take exam A late or early?", "late|early", "early")
    == "You will take exam A early."
}

test "the question's article may get a capital, but the answer's letters never change" {
  question = "Is a single or a double better?"
  expect chose(question, "single|double", "double") == "A double is better."
  expect chose(question, "single|double", "a double") == "a double is better."
}

test "the rest is worded as a yes would be, and falls back where that would" {
  options = "cats|dogs"
  expect chose("Have you ever had any cats or dogs?", options, "dogs", :third(:he))
    == "He has had some dogs."
  expect chose("can we bring you cats or dogs, please", options, "cats", :first)
    == "you can bring me cats"
  expect chose("Can you take any cats or dogs?", options, "cats") is none
  expect chose("Do you want cats or dogs, and do you want a cage?", options, "cats") is none
  expect chose("Do you want his cats or dogs?", options, "cats", :third(:he)) is none
  expect chose("DO YOU WANT US TO SEND CATS OR DOGS?", options, "cats", :first) is none
  expect chose("Cats or dogs?", options, "cats") is none
}

test "an answer whose words would be parted falls back" {
  expect chose("Is the tea hot or the milk cold?", "the tea hot|the milk cold", "the tea hot")
    is none
}

test "the answer's verb never changes" {
  question = "Do you rent or own your home?"
  expect chose(question, "rent|own", "own", :first) == "I own my home."
  expect chose(question, "rent|own", "own", :third(:he)) == "He does own his home."
  expect chose("Did you drive or fly?", "drive|fly", "fly") == "You did fly."
  expect chose("Did you drive or fly?", "drive|fly", "Fly and drive") == "You did Fly and drive."
}

test "\"does\" or \"did\" only stays where the answer's verb would have to change" {
  expect chose("Did you cut or fix it?", "cut|fix", "Cut") == "You Cut it."
  expect chose("Did you buy tea or coffee?", "tea|coffee", "tea") == "You bought tea."
  expect chose("Did you fly to fly or drive?", "fly|drive", "fly") == "You flew to fly."
  expect chose("Does Ann or Bo drive?", "Ann|Bo", "Bo") == "Bo drives."
  expect chose("Does Ann often or always walk?", "often|always", "always") == "Ann always walks."
}

test "\"does\" comes after the question's adverb, and before the answer's" {
  expect chose("Does Ann usually drive or walk?", "drive|walk", "walk") == "Ann usually does walk."
  expect chose("Does Ann often drive or always walk?", "often drive|always walk", "always walk")
    == "Ann does always walk."
}

test "an inner clause has no \"does\" to keep, so a verb that would change there falls back" {
  question = "Do you think you drive or walk?"
  expect chose(question, "drive|walk", "walk", :first) == "I think I walk."
  expect chose(question, "drive|walk", "walk", :third(:he)) is none
  expect chose("Do you think you can or must go?", "can|must", "must", :first)
    == "I think I must go."
  expect chose("Do you think you are or were ill?", "are|were", "are", :first) is none
}

test "nor do the answer's other words change" {
  expect chose("Do you want red or any colour?", "red|any colour", "any colour")
    == "You want any colour."
  expect chose("Can you work days or any shift?", "days|any shift", "any shift") is none
  expect chose("Do you smoke a lot or at all?", "a lot|at all", "at all") is none
  expect chose("Have you paid in part or yet?", "in part|yet", "yet") is none
}

test "an answer falls back if it speaks of me or the asker" {
  person = persons[each(0..persons.size)]
  expect chose(
    "Is this for you or your child?",
    "you|your child",
    each("your child", "you"),
    person,
  ) is none
  party = each(
    "you",
    "yours",
    "yourself",
    "YOUR son",
    "me",
    "my son",
    "mine",
    "us",
    "our staff",
    "Ann/you",
  )
  question = "Is it for Bo or {party}?"
  expect chose(question, "Bo|{party}", each(party, party.upper_ascii(), "Bo and {party}"), person)
    is none
  expect chose(question, "Bo|{party}", "Bo", person) == "It is for Bo."
}

test "but not for a word that's only spelled that way" {
  expect chose("Do you have type I or II diabetes?", "I|II", "I", :first)
    == "I have type I diabetes."
  expect chose("Do you live in the UK or the US?", "UK|US", "US", :first) == "I live in the US."
  expect chose(
    "Do you want a birthday or thank you card?",
    "birthday|thank you",
    "thank you",
    :first,
  ) == "I want a thank you card."
  expect chose(
    "Do you want cash or a note of thanks?",
    "cash|a note of thanks",
    "note of thanks, please",
  ) == "You want a note of thanks."
}

test "a list in the subject takes only a single pick" {
  (question, options, single) = each(
    ("Is Monday or Tuesday better?", "Monday|Tuesday", "Tuesday is better."),
    ("Is the name or date above correct?", "name|date", "The date above is correct."),
    (
      "Is the room cleaning or laundry included?",
      "cleaning|laundry",
      "The room laundry is included.",
    ),
    (
      "Is your son or daughter over 18 years old?",
      "son|daughter",
      "Your daughter is over 18 years old.",
    ),
  )
  expect chose(question, options, options.cut('|').1 else "") == single
  expect chose(question, options, options.replace("|", each(" and ", ", "))) is none
}

test "a pick falls back where the statement would still offer a choice" {
  list = each(
    "tea or coffee or both",
    "tea or coffee, or both",
    "juice or tea or coffee",
    "either tea or coffee",
  )
  expect chose("Would you like {list}?", "tea|coffee", "tea") is none
  expect chose("Do you want tea or coffee with milk or cream?", "tea|coffee", "tea")
    == "You want tea with milk or cream."
}
