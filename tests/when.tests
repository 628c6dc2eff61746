import ./helpers { list_of, said }

// Returns what the statement has between its verb and the answer.
fn lead_in(answer: Str) -> Text? {
  statement = try said("when do you leave", answer)
  statement.trim_prefix("you leave ").trim_suffix(answer).trim()
}

test lead_in {
  "9:30"             => "at"
  "5pm"              => "at"
  "5 am"             => "at"
  "five thirty p.m." => "at"
  "half past two"    => "at"
  "noon"             => "at"
  "Monday at 5"      => "on"
  "Fridays"          => "on"
  "May 5"            => "on"
  "5 May 2027"       => "on"
  "the twenty-first" => "on"
  "2027-05-05"       => "on"
  "May"              => "in"
  "May 2027"         => "in"
  "2027"             => "in"
  "the summer"       => "in"
  "evening"          => "in the"
  "tomorrow"         => ""
  "next week"        => ""
  "in two days"      => ""
  "before noon"      => ""
  "5"                => none
  "two weeks"        => none
  "never"            => none
  "blue"             => none
}

test said {
  "When did you arrive in Lima?", "a week ago" => "You arrived in Lima a week ago."
  "When do you arrive?", "quarter to five"     => "You arrive at quarter to five."
  "When do you arrive?", "5.30pm"              => "You arrive at 5.30pm."
  "When do you arrive?", "the weekend"         => "You arrive on the weekend."
  "When do you swim?", "mornings"              => "You swim in the mornings."
  "When were you born?", "1990"                => "You were born in 1990."
  "When is your flight to Lima?", "Monday"     => "Your flight to Lima is on Monday."
  "When is the pool open?", "Sundays"          => "The pool is open on Sundays."
  "When are you free until?", "June"           => "You are free until June."
  "By when do you need it?", "Friday"          => "You need it by Friday."
  "How soon can you start?", "today"           => "You can start today."
  "What time do you check in?", "3"            => "You check in at 3."
  "What time do you leave tomorrow?", "six"    => "You leave at six tomorrow."
  "What time did you call?", "5 p.m."          => "You called at 5 p.m."
  "What time is your flight?", "noon"          => "Your flight is at noon."
  "What time is it?", "noon"                   => "It is noon."
  "What day do you arrive on?", "tomorrow"     => "You arrive tomorrow."
  "What day do you prefer?", "Monday"          => "You prefer Monday."
  "What day would you like to come?", "Monday" => "You would like to come on Monday."
  "At what age did you start?", "12"           => "You started at 12."
  "When did you last eat?", "noon"             => "You last ate at noon."
  "When is good for you?", "Monday"            => none
  "When are you leaving on?", "Monday"         => "You are leaving on Monday."
}

test "a verb's particle isn't dropped, or put in front of the time" {
  expect said("When did you put it on?", "May") == "You put it on in May."
  expect said("When is check in?", "5pm") == "Check in is at 5pm."
  expect said("When can you come by?", "Monday") is none
}

test "a verb keeps its particle, and the time gets its own preposition" {
  action = each(
    "opt in",
    "clock in",
    "check in",
    "hand it in",
    "fill the form in",
    "put it on",
    "carry on",
    "log on",
    "bring it in",
  )
  for (opening, answer, told) in [
    ("when", "May", "in May"),
    ("when", "Monday", "on Monday"),
    ("when", "tomorrow", "tomorrow"),
    ("how soon", "noon", "at noon"),
    ("what time", "5", "at 5"),
  ] {
    expect said("{opening} will you {action}", answer) == "you will {action} {told}"
  }
}

test "so does a length of time, unless the closing word is its own" {
  state = each("in", "logged in", "staying in", "on", "going on", "leaving it on", "under")
  for (answer, told) in [("two days", "for two days"), ("since May", "since May")] {
    expect said("how long have you been {state}", answer) == "you have been {state} {told}"
  }

  expect said("how long can you run a mile in", "8 minutes") == "you can run a mile in 8 minutes"
}

test "a closing word that may be a particle or the time's preposition falls back" {
  opening = each("when", "what time", "what day")
  for action in ["come by", "stop by", "drop by", "call by", "go through", "come through"] {
    expect said("{opening} will it {action}", "noon") is none
  }

  expect said("{opening} will you pay by", "noon") == "you will pay by noon"
  expect said("{opening} will you send it by", "noon") == "you will send it by noon"
}

test "a closing preposition that goes with the question's noun gives way to the answer's" {
  (noun, preposition, answer, told) = each(
    ("time", "at", "5", "at 5"),
    ("day", "on", "Monday", "on Monday"),
    ("date", "on", "May 5", "on May 5"),
    ("month", "in", "May", "in May"),
    ("year", "in", "2020", "in 2020"),
  )
  expect said("what {noun} will you retire {preposition}", answer) == "you will retire {told}"
}

test "a closing \"on\" isn't said twice after a form of \"be\"" {
  expect said("When is your appointment on?", "Friday") == "Your appointment is on Friday."
  expect said("When will the show be on?", "Friday") == "The show will be on Friday."
  expect said("When is the show on?", "tonight") == "The show is on tonight."
  expect said("When did you put it on?", "Monday") == "You put it on on Monday."
}

// Each is a question's opening, an answer that needs or has an "on", and what's told of it.
const answers_with_on: List<(Text, Text, Text)> = [
  ("when", "Friday", "on Friday"),
  ("when", "May 5", "on May 5"),
  ("when", "on Friday", "on Friday"),
  ("when", "On Friday", "On Friday"),
  ("how soon", "the 5th", "on the 5th"),
  ("what time", "Friday at 5", "on Friday at 5"),
  ("on what day", "Friday", "on Friday"),
  ("how often", "on Fridays", "on Fridays"),
  ("where", "the beach", "on the beach"),
]

test "\"be\" shares its closing \"on\" with an answer's, and keeps it before any other answer" {
  (asked, told) = each(
    ("is the show", "the show is"),
    ("were your exams", "your exams were"),
    ("is it usually", "it is usually"),
    ("will the show be", "the show will be"),
    ("has it been", "it has been"),
    ("would it have been", "it would have been"),
    ("is it going to be", "it is going to be"),
    ("do you want it to be", "you want it to be"),
    ("will the power be back", "the power will be back"),
    ("are you free", "you are free"),
    ("is there a meeting", "there is a meeting"),
  )
  for (opening, answer, phrase) in answers_with_on {
    expect said("{opening} {asked} on", answer) == "{told} {phrase}"
  }

  for (answer, phrase) in [("tonight", "tonight"), ("5pm", "at 5pm"), ("May", "in May")] {
    expect said("when {asked} on", answer) == "{told} on {phrase}"
  }

  expect said("until when {asked} on", "Friday") == "{told} on until Friday"
}

test "any other verb keeps its closing \"on\", even after a form of \"be\"" {
  for action in list_of("""
    put it|log|be put|be switched|be going|be carrying it|be meeting|be able to move|have been turned
    |be safe to switch it
    """) {
    for (opening, answer, phrase) in answers_with_on {
      if opening is not "when" | "how soon" | "what time" { continue }
      expect said("{opening} will you {action} on", answer) == "you will {action} on {phrase}"
    }
  }

  expect said("when is it switched on", "Friday") == "it is switched on on Friday"
  expect said("when is it going to come on", "Friday") == "it is going to come on on Friday"
}
