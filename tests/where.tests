import ./helpers { list_of, said }

fn home(answer: Str) -> Text? { said("Where do you live?", answer) }

test home {
  "Lima"                  => "You live in Lima."
  "the Netherlands"       => "You live in the Netherlands."
  "a small village"       => "You live in a small village."
  "room 12"               => "You live in room 12."
  "Elm Street"            => "You live on Elm Street."
  "the 3rd floor"         => "You live on the 3rd floor."
  "4 Elm Street, Leeds"   => "You live at 4 Elm Street, Leeds."
  "the Grand Hotel, Lima" => "You live at the Grand Hotel, Lima."
  "home"                  => "You live at home."
  "near Lima"             => "You live near Lima."
  "abroad"                => "You live abroad."
  "a yurt"                => none
  "12"                    => none
  "nowhere"               => none
  "lima"                  => "You live in lima."
}

test said {
  "Where are you going on Monday?", "Lima"        => "You are going to Lima on Monday."
  "Where did you go yesterday?", "home"           => "You went home yesterday."
  "Where will you go next?", "Lima"               => "You will go to Lima next."
  "Where did you go last trip?", "Lima"           => "You went to Lima last trip."
  "Where do you go to eat?", "the market"         => "You go to the market to eat."
  "Where should we send it?", "the office"        => "We should send it to the office."
  "Where are you from?", "Peru"                   => "You are from Peru."
  "Where do you come from?", "from Peru"          => "You come from Peru."
  "Where are you flying to on Monday?", "Lima"    => "You are flying to Lima on Monday."
  "Where is your hotel room?", "upstairs"         => "Your hotel room is upstairs."
  "Where is your car parked?", "the garage"       => "Your car is parked in the garage."
  "Where was your mother born?", "Lima"           => "Your mother was born in Lima."
  "Where are you now?", "work"                    => "You are now at work."
  "Where did you check in?", "the desk"           => "You checked in at the desk."
  "Where do you stay when you travel?", "a hotel" => "You stay at a hotel when you travel."
  "Where do you work?", "City Hospital"           => "You work at City Hospital."
  "Where do you work?", "Acme"                    => none
  "Where did you go to school?", "Leeds"          => "You went to school in Leeds."
  "Where did you hear about us?", "Facebook"      => none
  "Where is the pain?", "lower back"              => none
}

test "an answer that isn't a place's name isn't treated as one" {
  expect said("Where is the pain?", "back") is none
  expect home("alone") is none
  expect home("2 miles away") == "You live 2 miles away."
}

test "an answer that says where by itself gets no preposition, and a name gets one" {
  (question, start) = each(
    ("where do you live", "you live"),
    ("where is it", "it is"),
    ("where were you born", "you were born"),
  )
  for distance in list_of("2 miles|two miles|ten minutes|about 5 miles|an hour") {
    for way in list_of("away|from here|north of Lima|outside Lima") {
      expect said(question, "{distance} {way}") == "{start} {distance} {way}"
    }
  }

  for answer in list_of("just outside Lima|right here|north of Lima|back home|far away") {
    expect said(question, answer) == "{start} {answer}"
  }

  for name in list_of("Back Bay|Far Rockaway|North Berwick|Ten Mile") {
    expect said(question, name) == "{start} in {name}"
  }

  for answer in list_of("back|Back|alone|Alone|fine") { expect said(question, answer) is none }
}

test "a place doesn't come between a verb and its \"in\" or \"on\"" {
  expect said("Where did you check in your bags?", "the airport")
    == "You checked in your bags at the airport."
  expect said("Where did you try on the dress?", "the shop")
    == "You tried on the dress at the shop."
  expect said("Where did you send in the form?", "the office")
    == "You sent in the form to the office."
  expect said("Where do you work in the morning?", "the shop")
    == "You work at the shop in the morning."
}
