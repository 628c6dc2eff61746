// Tense, agreement and person where the subject is the answer, "anyone" or an inner clause's "you".

import ./helpers { list_of, persons, said }
import ./parts { Number, conjugated, retold, subjects, tenses }

// Each is a question's opening and its number, an answer, and the subject that they make and its
// number.
const agents: List<(Text, Number, Text, Text, Number)> = [
  ("who", :like_she, "Ann", "Ann", :like_she),
  ("who", :like_she, "Al and Jo", "Al and Jo", :like_they),
  ("who", :like_she, "the children", "the children", :like_they),
  ("which guest", :like_she, "Ann", "Ann", :like_she),
  ("which guests", :like_they, "Al and Jo", "Al and Jo", :like_they),
  ("how many people", :like_they, "two", "two people", :like_they),
  ("how many people", :like_they, "one", "one person", :like_she),
]

const predicates: List<(Text, Text)> = [
  ("live lives lived lived living", "with you"),
  ("drive drives drove driven driving", "your car"),
  ("write writes wrote written writing", "to us"),
  ("teach teaches taught taught teaching", "your son"),
]

test "an answer that's the subject keeps the tense, and its verb agrees with it" {
  tense = tenses[each(0..tenses.size)]

  // An adverb straight after the opening, as in "who usually drives", isn't recognized.
  is_recognized = tense.told.cut(' ').0 is not "usually" | "really"
  for (opening, asked_number, answer, subject, number) in agents {
    for (verb, rest) in predicates {
      question = "{opening} {conjugated(tense.told, asked_number, verb)} {rest}"
      for at, person in persons {
        right = "{subject} {conjugated(tense.told, number, verb)} {retold(rest, at)}"
        expect said(question, answer, person) == if is_recognized { some(right) } else { none }
      }
    }
  }
}

test "a no about anyone puts its negation in the subject, and keeps the tense" {
  tense = tenses[each(0..tenses.size)]
  subject = each("anyone", "someone")
  may_be_whoever = subject == "anyone" and tense.told is "can GO" | "could GO" | "may GO"

  // "No one must" would forbid what a no only excused, and "like" may be a preposition.
  is_recognized = tense.told is not "must GO" | "would like to GO" and not may_be_whoever
  for (verb, rest) in predicates {
    question = "{conjugated(tense.asked, :like_she, verb).replace("_", subject)} {rest}"
    for at, person in persons {
      right = "no one {conjugated(tense.told, :like_she, verb)} {retold(rest, at)}"
      expect said(question, "no", person) == if is_recognized { some(right) } else { none }
    }
  }
}

test "an inner clause's verb agrees with its new subject, and keeps its tense" {
  tense = tenses[each(0..tenses.size)]
  you = subjects[0]
  for (verb, rest) in predicates {
    for link in ["if", "when", "because"] {
      question = "is it fine {link} you {conjugated(tense.told, you.number, verb)} {rest}"
      for at, person in persons {
        (name, number) = you.told[at]
        inner = "{name} {conjugated(tense.told, number, verb)} {retold(rest, at)}"
        expect said(question, "no", person) == "it is not fine {link} {inner}"
      }
    }
  }
}

test "\"you\" stays an object in a subject, and the verb after it stays as it is" {
  tense = tenses[each(0..tenses.size)]
  for (noun, number) in [("the man", Number.like_she), ("the people", Number.like_they)] {
    for link in ["with", "behind", "around", "next to", "who called", "that met"] {
      verbs = conjugated(tense.told, number, "smoke smokes smoked smoked smoking")
      inner = "{noun} {link} you {verbs}"
      for at, person in persons {
        result = said("is it true that {inner}", "yes", person)
        is_clear = person == :second or verbs.cut(' ').0 is "is" | "was" | "has"
        if result is not none or is_clear { expect result == "it is true that {retold(inner, at)}" }
      }
    }
  }
}

test "\"you\" stays an object before a second one that could be a verb" {
  verb = each("cause", "give", "send", "offer", "grant", "refund")
  for object in ["damage", "help", "support", "money"] {
    for at, person in persons {
      result = said("will it {verb} you {object}", "no", person)
      if result is not none {
        expect result == "it will not {verb} {retold("you", at)} {object}"
      }
    }
  }
}

test "two verbs that share a subject both agree with it, and are in the same tense" {
  link = each("and", "or", "but", "&", "and/or", "then", "and then", "and also")
  you = subjects[0]
  for at, person in persons {
    (name, number) = you.told[at]
    lives = conjugated("GO/GOES/GO", number, "live lives lived lived living")
    for (asked, told) in [
      ("are here", "am/is/are here"),
      ("have paid", "have/has/have paid"),
      ("swim", "swim/swims/swim"),
    ] {
      first_verb = conjugated(told, number, "")
      result = said("is it true that you {asked} {link} live here", "yes", person)
      if result is not none or number != :like_she {
        expect result == "it is true that {name} {first_verb} {link} {lives} here"
      }
    }

    result = said("have you read {link} accept the terms", "yes", person)
    expect (result is none) == (number == :like_she)
    expect said("did you eat {link} leave", "yes", person) == "{name} did eat {link} leave"
  }

  expect said("do you eat {link} leave", "yes", :third(:he)) == "he does eat {link} leave"
}

test "an adverb doesn't hide a verb that has to agree" {
  adverb = each("probably", "truly", "even", "too", "usually")
  for at, person in persons {
    (name, number) = subjects[0].told[at]
    result = said("is it true that you {adverb} are ill", "yes", person)
    if result is not none {
      expect result == "it is true that {name} {adverb} {conjugated("am/is/are", number, "")} ill"
    }
  }
}

test "a question that asks for its subject keeps its other words in their order" {
  (opening, answer, subject, rests) = each(
    ("how many guests", "two", "two guests", plural_rests),
    ("how many of the guests", "two", "two of the guests", plural_rests),
    ("who", "Ann", "Ann", singular_rests),
    ("which guest", "Ann", "Ann", singular_rests),
    ("what time", "5pm", "5pm", list_of("is best|is best for you|was best today")),
  )
  for rest in rests {
    for at, person in persons {
      result = said("{opening} {rest}", answer, person)

      // These have the shape of "who has a doctor seen".
      if result is none and rest.contains(" a") and rest.starts_with("ha") { continue }
      expect result == "{subject} {retold(rest, at)}"
    }
  }
}

const plural_rests = list_of("""
  are children|are adults|were smokers|are vegetarian|are full time students|are ready
  |have a car parked here|have an account registered|will help pay
  """)
const singular_rests = list_of("""
  is best|is best for you|has a car parked outside|has a room booked|will help pay|can help clean
  """)

test "one that only looks like it still has its own subject" {
  expect said("How many rooms are guests using?", "two") == "Guests are using two rooms."
  expect said("How many miles is Lima?", "two") == "Lima is two miles."
  expect said("What will help desk send?", "a map") == "Help desk will send a map."
  expect said("How many days are courses?", "two") == "Courses are two days."
  expect said("What has a doctor prescribed?", "rest") == "A doctor has prescribed rest."
  expect said("How many pills has a doctor given you?", "two")
    == "A doctor has given you two pills."
  expect said("How many cars are electric?", "one") == "one car is electric."
  expect said("How many guests are children?", "one") is none
}

test "an answer with an auxiliary in it is a sentence, in every tense" {
  tense = tenses[each(0..tenses.size)]
  for noun in ["Ann", "the bus"] {
    answer = "{noun} {conjugated(tense.told, :like_she, "come comes came come coming")} late"
    expect said("What happened?", answer) is none
    if tense.asked.starts_with("d") { continue }
    for question in ["What do you want?", "Who is coming?", "Where do you live?"] {
      expect said(question, answer) is none
    }

    expect said("Why did you leave?", answer) == "You left because {answer}."
  }
}

test "a noun that's spelled like a verb is still a phrase" {
  answer = each("Will", "May Lee", "Will Cook", "a can", "a can opener", "my will", "baked beans")
  expect said("What do you want?", answer, :first) == "I want {answer}."
  event = each("a crash", "a fall", "a broken pipe", "two accidents", "a delayed flight")
  expect said("What happened?", event) == "{event} happened."
}

test "a verb agrees with its answer's number, however that's shown" {
  tense = tenses[each(0..tenses.size)]
  several = list_of("""
    three of us|2 of them|all of us|some of my friends|most of the guests|two of my sons|Parents
    |Children|My Parents|my Friends|Two Guests
    """)
  single = list_of("one of us|one of my sons|James|my friend James|all of it|some of the food|Ann")
  for (answers, number) in [(several, Number.like_they), (single, Number.like_she)] {
    for answer in answers {
      verb = "drive drives drove driven driving"
      if said("who {conjugated(tense.told, :like_she, verb)}", answer, :first) is some(text) {
        expect text == "{answer} {conjugated(tense.told, number, verb)}"
      } else {
        expect tense.told.cut(' ').0 is "usually" | "really"
      }
    }
  }
}
