import ./helpers { said }

// Returns what the statement has between its verb and the answer.
fn lead_in(answer: Str) -> Text? {
  statement = try said("when do you leave", answer)
  statement.trim_prefix("you leave ").trim_suffix(answer).trim()
}

test lead_in {
  "9:30"             => "at"
  "5pm"              => "at"
  "5 am"             => "at"
  "five thirty p.m." => "at"
  "half past two"    => "at"
  "noon"             => "at"
  "Monday at 5"      => "on"
  "Fridays"          => "on"
  "May 5"            => "on"
  "5 May 2027"       => "on"
  "the twenty-first" => "on"
  "2027-05-05"       => "on"
  "May"              => "in"
  "May 2027"         => "in"
  "2027"             => "in"
  "the summer"       => "in"
  "evening"          => "in the"
  "tomorrow"         => ""
  "next week"        => ""
  "in two days"      => ""
  "before noon"      => ""
  "5"                => none
  "two weeks"        => none
  "never"            => none
  "blue"             => none
}

fn second(question: Str, answer: Str) -> Text? { said(question, answer) }

test second {
  "When did you arrive in Lima?", "a week ago" => "You arrived in Lima a week ago."
  "When were you born?", "1990"                => "You were born in 1990."
  "When is your flight to Lima?", "Monday"     => "Your flight to Lima is on Monday."
  "When is the pool open?", "Sundays"          => "The pool is open on Sundays."
  "When are you free until?", "June"           => "You are free until June."
  "By when do you need it?", "Friday"          => "You need it by Friday."
  "How soon can you start?", "today"           => "You can start today."
  "What time do you check in?", "3"            => "You check in at 3."
  "What time do you leave tomorrow?", "six"    => "You leave at six tomorrow."
  "What time did you call?", "5 p.m."          => "You called at 5 p.m."
  "What time is your flight?", "noon"          => "Your flight is at noon."
  "What time is it?", "noon"                   => "It is noon."
  "What day do you arrive on?", "tomorrow"     => "You arrive tomorrow."
  "What day do you prefer?", "Monday"          => "You prefer Monday."
  "What day would you like to come?", "Monday" => "You would like to come on Monday."
  "At what age did you start?", "12"           => "You started at 12."
  "When did you last eat?", "noon"             => "You last ate at noon."
  "When is good for you?", "Monday"            => none
  "When are you leaving on?", "Monday"         => "You are leaving on Monday."
}

test "a verb's particle isn't dropped, or put in front of the time" {
  expect second("When did you put it on?", "May") == "You put it on in May."
  expect second("When is check in?", "5pm") == "Check in is at 5pm."
  expect second("When can you come by?", "Monday") is none
}

test "a verb keeps its particle, and the time gets its own preposition" {
  action = each(
    "opt in",
    "clock in",
    "check in",
    "hand it in",
    "fill the form in",
    "put it on",
    "carry on",
    "log on",
    "bring it in",
  )
  for (opening, answer, told) in [
    ("when", "May", "in May"),
    ("when", "Monday", "on Monday"),
    ("when", "tomorrow", "tomorrow"),
    ("how soon", "noon", "at noon"),
    ("what time", "5", "at 5"),
  ] {
    expect second("{opening} will you {action}", answer) == "you will {action} {told}"
  }
}

test "so does a length of time, unless the closing word is its own" {
  state = each("in", "logged in", "staying in", "on", "going on", "leaving it on", "under")
  for (answer, told) in [("two days", "for two days"), ("since May", "since May")] {
    expect second("how long have you been {state}", answer) == "you have been {state} {told}"
  }

  expect second("how long can you run a mile in", "8 minutes") == "you can run a mile in 8 minutes"
}

test "a closing word that may be a particle or the time's preposition falls back" {
  opening = each("when", "what time", "what day")
  for action in ["come by", "stop by", "drop by", "call by", "go through", "come through"] {
    expect second("{opening} will it {action}", "noon") is none
  }

  expect second("{opening} will you pay by", "noon") == "you will pay by noon"
  expect second("{opening} will you send it by", "noon") == "you will send it by noon"
}

test "a closing preposition that goes with the question's noun gives way to the answer's" {
  (noun, preposition, answer, told) = each(
    ("time", "at", "5", "at 5"),
    ("day", "on", "Monday", "on Monday"),
    ("date", "on", "May 5", "on May 5"),
    ("month", "in", "May", "in May"),
    ("year", "in", "2020", "in 2020"),
  )
  expect second("what {noun} will you retire {preposition}", answer) == "you will retire {told}"
}

test "a closing \"on\" isn't said twice after a form of \"be\"" {
  expect second("When is your appointment on?", "Friday") == "Your appointment is on Friday."
  expect second("When will the show be on?", "Friday") == "The show will be on Friday."
  expect second("When is the show on?", "tonight") == "The show is on tonight."
  expect second("When did you put it on?", "Monday") == "You put it on on Monday."
}
