fn keys(question: Str) -> Text? { (try of_question(question)).map(word => word.key).join("|") }

test keys {
  "Do  you\u{a0}smoke ?"       => "do|you|smoke"
  "What’s your name?"          => "what|is|your|name"
  "Is it Ann's?"               => "is|it|ann's"
  "Is it red, white or blue?"  => "is|it|red|,|white|or|blue"
  "Is it 1,000 at 9:30 p.m.?"  => "is|it|1,000|at|9:30|p.m."
  "Are you in the US?"         => "are|you|in|the|US"
  "Who is it, please?"         => "who|is|it"
  "Do you smoke? How much?"    => none
  "Hello. Do you smoke?"       => none
  "Do you smoke (optional)?"   => none
  `Have you read "You or Me"?` => none
  "Do you smoke,"              => none
  "?"                          => none
}

test "joining undoes splitting" {
  expect join(split("Red, white or blue")) == "Red, white or blue"
}

test negation_count {
  "Do you know a notable nomad?" => 0
  "Do you NOT smoke?"            => 1
  "Don’t you smoke?"             => 1
  "dont you smoke"               => 1
  "Is no-one there?"             => 1
  "Can't you ever say 'no'?"     => 2
}
