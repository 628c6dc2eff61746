import ./helpers { list_of, said }

fn he(question: Str, answer: Str) -> Text? { said(question, answer, :third(:he)) }

test he {
  "How long have you lived here?", "two years"         => "He has lived here for two years."
  "How long have you lived here?", "since May"         => "He has lived here since May."
  "How long are you staying for?", "for a week"        => "He is staying for a week."
  "How long did it take you?", "an hour"               => "It took him an hour."
  "How long is your stay?", "a week"                   => "His stay is a week."
  "How long ago did you move?", "a year ago"           => "He moved a year ago."
  "How long will you stay?", "three"                   => none
  "How often do you exercise?", "twice a week"         => "He exercises twice a week."
  "How often do you visit us?", "3 times a year"       => "He visits us 3 times a year."
  "How often do you smoke?", "never"                   => "He never smokes."
  "How often are you late?", "rarely"                  => "He is rarely late."
  "How often do you smoke?", "cigars"                  => none
  "How old are you?", "30"                             => "He is 30."
  "How old is your daughter?", "six months"            => "His daughter is six months old."
  "How old were you when you moved?", "five years old" => "He was five years old when he moved."
  "How old will you be in May?", "31"                  => "He will be 31 in May."
  "How tall are you?", "180cm"                         => "He is 180cm tall."
  "How far is the hotel from here?", "two miles"       => "The hotel is two miles from here."
  "How far do you commute?", "5 km"                    => "He commutes 5 km."
  "How satisfied are you with your room?", "very"      => "He is very satisfied with his room."
  "How likely are you to return?", "quite likely"      => "He is quite likely to return."
  "How well do you speak Urdu?", "fairly"              => "He speaks Urdu fairly well."
  "How old is your son?", "a year and a half"          => "His son is a year and a half old."
  "How old is your son?", "a couple of months"         => "His son is a couple of months old."
  "How old is your house?", "two centuries"            => "His house is two centuries old."
  "How late were you?", "a bit"                        => "He was a bit late."
  "How tall are you?", "1m80"                          => "He is 1m80 tall."
  "How wide is it?", "two lanes"                       => "It is two lanes wide."
  "How satisfied are you?", "5"                        => none
  "How satisfied are you?", "not very"                 => none
}

test "a figure may have a comma in it, or a mark for its unit" {
  expect said("How high is the hill?", "1,500m") == "The hill is 1,500m high."
  expect said("How tall is your son?", `40"`) == `Your son is 40" tall.`
}

test "a frequency goes before its verb or after it" {
  question = "How often do you swim?"
  expect said(question, "seldom", :third(:she)) == "She seldom swims."
  expect said(question, "about twice a week", :third(:she)) == "She swims about twice a week."
}

test "never only answers how often" {
  question =
    each("What do you want?", "Where do you live?", "When do you smoke?", "How old are you?")
  expect said(question, "never") is none
}

test "an answer doesn't come between words that belong together" {
  expect said("How long does it last?", "two days") == "It lasts for two days."
  expect said("How did you pay last month's rent?", "card") == "You paid last month's rent by card."
  expect said("How do you feel about it?", "fine") == "You feel fine about it."
  expect said("Where are you from originally?", "Peru") == "You are from Peru originally."
}

test "an adjective isn't added to an answer that's no measure of it" {
  expect said("How old are you?", "30 next week") is none
  expect said("How late can you stay?", "9pm") is none
  expect said("How old is your son?", "5 and a half") == "Your son is 5 and a half."
}

const ages = list_of("two years|6 months|a week|18mo|3 yrs|2 years and 3 months|about ten days")
const delays = list_of("ten minutes|an hour|20 mins|half an hour|2hrs")
const lengths = list_of("six feet|180cm|1.8 m|5'11|5 feet 2 inches|a metre|two miles")

const others =
  list_of("9pm|9 am|30s|30 next week|30 years of age|a secret|102 degrees|$5|2 o'clock")

test "a measure gets the adjective only if its unit is one of that adjective's" {
  (adjective, measures) = each(
    ("old", ages + delays),
    ("late", ages + delays),
    ("early", ages + delays),
    ("tall", lengths),
    ("high", lengths),
    ("wide", lengths),
    ("deep", lengths),
    ("thick", lengths),
  )
  for answer in ages + delays + lengths + others {
    for (asked, told) in [
      ("is it", "it is"),
      ("were they", "they were"),
      ("will it be", "it will be"),
    ] {
      right = if measures.has(answer) { some("{told} {answer} {adjective}") } else { none }
      expect said("how {adjective} {asked}", answer) == right
    }
  }
}
