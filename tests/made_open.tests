// Word order, tense and person in open questions, for every combination of known parts.

import ./helpers { list_of, said }
import ./parts { Predicate, mistakes, tenses }

// A question's opening, its verb's forms, the words after the verb, an answer, and then what the
// statement has after its verb.
data Shape { opening: Text, predicate: Predicate, answer: Text }

fn shape(opening: Str, verb: Str, asked: Str, answer: Str, told: Str) -> Shape {
  Shape { opening, predicate: Predicate { verb, asked, told }, answer }
}

const buy = "buy buys bought bought buying"
const eat = "eat eats ate eaten eating"
const fly = "fly flies flew flown flying"
const give = "give gives gave given giving"
const leave = "leave leaves left left leaving"
const live = "live lives lived lived living"
const pay = "pay pays paid paid paying"
const sell = "sell sells sold sold selling"
const speak = "speak speaks spoke spoken speaking"
const stay = "stay stays stayed stayed staying"
const swim = "swim swims swam swum swimming"
const teach = "teach teaches taught taught teaching"
const visit = "visit visits visited visited visiting"

const things: List<Shape> = [
  shape("what", eat, "", "soup", "soup"),
  shape("what", buy, "for your dog", "a bed", "a bed for your dog"),
  shape("what", give, "us", "a map", "us a map"),
  shape("which language", teach, "at home", "Urdu", "Urdu at home"),
  shape("which room", "choose chooses chose chosen choosing", "", "12", "room 12"),
  shape("who", visit, "in Lima", "Bo", "Bo in Lima"),
  shape("who", speak, "to", "Bo", "to Bo"),
  shape("with whom", stay, "", "Bo", "with Bo"),
]

const times: List<Shape> = [
  shape("when", leave, "", "Monday", "on Monday"),
  shape("when", sell, "your car", "May", "your car in May"),
  shape("when", visit, "us", "after lunch", "us after lunch"),
  shape("what time", eat, "", "noon", "at noon"),
  shape("by when", pay, "you", "Friday", "you by Friday"),
  shape("how long", stay, "with us", "two days", "with us for two days"),
  shape("how often", swim, "", "twice a week", "twice a week"),
]

const places: List<Shape> = [
  shape("where", live, "", "Lima", "in Lima"),
  shape("where", fly, "on Monday", "Lima", "to Lima on Monday"),
  shape("where", fly, "from", "Lima", "from Lima"),
  shape("where", leave, "your bags", "the hotel", "your bags at the hotel"),
  shape("in which city", teach, "", "Lima", "in Lima"),
]

const amounts: List<Shape> = [
  shape("how many", buy, "", "two", "two"),
  shape("how many tickets", sell, "", "three", "three tickets"),
  shape("how many tickets", buy, "for your son", "one", "one ticket for your son"),
  shape("how many keys", give, "us", "two keys", "us two keys"),
  shape("how many nights", stay, "", "two", "for two nights"),
  shape("how many times", visit, "us", "twice", "us twice"),
  shape("how much", pay, "for your room", "$5", "$5 for your room"),
  shape("how much bread", eat, "", "two slices", "two slices of bread"),
]

const ways: List<Shape> = [
  shape("how", pay, "", "card", "by card"),
  shape("why", sell, "your car", "the weather", "your car because of the weather"),
]

fn check(shapes: [Shape]) {
  tense = tenses[each(0..tenses.size)]
  for shape in shapes {
    expect mistakes(shape.opening, tense.asked, tense.told, shape.predicate, shape.answer) == []
  }
}

test "what, which and who" { check(things) }
test "when, how long and how often" { check(times) }
test "where" { check(places) }
test "how many and how much" { check(amounts) }
test "how and why" { check(ways) }

// Each is a verb's forms, and the preposition that "the office" gets after it.
const particle_verbs: List<(Text, Text)> = [
  ("bring brings brought brought bringing", "at"),
  ("check checks checked checked checking", "at"),
  (pay, "at"),
  ("send sends sent sent sending", "to"),
  ("sign signs signed signed signing", "at"),
  ("try tries tried tried trying", "at"),
  ("turn turns turned turned turning", "at"),
]

test "a verb keeps its \"in\" or \"on\" and its object, and the place follows them" {
  (verb, preposition) = particle_verbs[each(0..particle_verbs.size)]
  check(["in your things", "on the radio"].map(asked => {
    shape("where", verb, asked, "the office", "{asked} {preposition} the office")
  }))
}

test "so it does after another verb, and before a closing time or clause" {
  (verb, preposition) = particle_verbs[each(0..particle_verbs.size)]
  for object in list_of("in your things|on the radio|in two|in it|on Ann's new coat") {
    action = "{verb.cut(' ').0} {object}"
    for ending in ["", " today", " last week", " when it rains"] {
      for lead in ["", "want to ", "get to ", "choose to ", "usually "] {
        expect said("where will you {lead}{action}{ending}", "the office")
          == "you will {lead}{action} {preposition} the office{ending}"
      }
    }

    // Here the question asks about the first verb.
    expect said("where will you go to {action}", "the office")
      == "you will go to the office to {action}"
    expect said("where will you park before you {action}", "the office")
      == "you will park at the office before you {action}"
  }
}

test "a place still comes before another verb's \"in\", and these verbs' other prepositions" {
  for (verb, rest) in [
    ("work", "in the morning"),
    ("stay", "on Monday"),
    ("pay", "for your room"),
    ("sign", "with a pen"),
  ] {
    expect said("where will you {verb} {rest}", "the office")
      == "you will {verb} at the office {rest}"
  }
}

test "an answer goes before a closing time, and never into a verb or its object" {
  (opening, answer, told) =
    each(("how", "card", "by card"), ("where", "Lima", "in Lima"), ("what time", "noon", "at noon"))
  for word in ["last", "next", "each", "every"] {
    for time in list_of("week|Monday|summer|May|time|night|lunchtime|morning|two weeks|other day") {
      expect said("{opening} will you pay {word} {time}", answer)
        == "you will pay {told} {word} {time}"
    }

    for object in list_of("{word} month's rent|{word} bill|Ann's {word} bill") {
      expect said("{opening} will you pay {object}", answer) == "you will pay {object} {told}"
    }
  }
}

test "an answer stays with the verb or preposition that asks for it" {
  check([
    shape("how long", "last lasts lasted lasted lasting", "", "two days", "for two days"),
    shape("how", "feel feels felt felt feeling", "about your room", "fine", "fine about your room"),
    shape("how sure", "feel feels felt felt feeling", "of it", "very", "very sure of it"),
    shape("how far", live, "from Lima", "two miles", "two miles from Lima"),
    shape("where", fly, "from normally", "Lima", "from Lima normally"),
    shape("who", speak, "to mainly", "Bo", "to Bo mainly"),
  ])
}

test "what's counted is the verb's object, whether or not it's a time" {
  (opening, answer, told) = each(
    ("how many tickets", "two", "two tickets"),
    ("how many days", "two", "two days"),
    ("how many nights", "one", "one night"),
    ("how much money", "$5", "$5"),
    ("how much time", "an hour", "an hour"),
  )
  check([
    shape(opening, "lose loses lost lost losing", "", answer, told),
    shape(opening, "cancel cancels canceled canceled canceling", "", answer, told),
  ])

  for verb in ["waste", "skip"] {
    expect said("{opening} will you {verb}", answer) == "you will {verb} {told}"
  }

  for (asked, start) in [
    ("do you", "you have"),
    ("did Ann", "Ann had"),
    ("will we", "we will have"),
  ] {
    for rest in ["left", "remaining", "left this year"] {
      expect said("{opening} {asked} have {rest}", answer) == "{start} {told} {rest}"
    }
  }
}
