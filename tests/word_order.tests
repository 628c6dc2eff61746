// Makes questions out of a subject and what's said of it. The right statement is then known without
// any grammar, since it's those two parts with the verb between them.

import fullsentence { Person }
import ./helpers { list_of, said }

// How each person says "you" as a subject, and "your".
const voices: List<(Person, Text, Text)> = [
  (:first, "I", "my"),
  (:second, "you", "your"),
  (:third(:they), "they", "their"),
  (:third(:he), "he", "his"),
  (:third(:she), "she", "her"),
]

// Whether a question has to become a statement. None may become a wrong one.
type Outcome = restated | restated_or_repeated | repeated

// The statement is in the second person, and has "you" only as the subject of an inner clause.
fn check(question: Str, answer: Str, statement: Str, outcome: Outcome) {
  for (person, you, your) in voices {
    right = statement.replace("your ", "{your} ").replace("you ", "{you} ")
    found = said(question, answer, person)
    if outcome == :repeated {
      expect (question, found) == (question, none)
    } else if outcome == :restated or found is not none {
      expect (question, found) == (question, right)
    }
  }
}

fn check_yes_and_no(verb: Str, subject: Str, predicate: Str, outcome: Outcome) {
  question = "{verb} {subject} {predicate}"
  check(question, "yes", "{subject} {verb} {predicate}", outcome)
  check(question, "no", "{subject} {verb} not {predicate}", outcome)
}

const verdicts = list_of("correct|accurate|complete|right|true")

test "a subject keeps the above or below that points to it" {
  subjects = list_of("""
    the information|this|this address|the|your date of birth|the total
    |the contact information|your billing address|the meter reading|the information provided
    |the name as shown|the information you gave|what you wrote|the amount due|the price in the table
    |the billing and shipping address|the name, address and date
    """)

  verb = each("is", "was")
  pointer = each("above", "below")
  for subject in subjects {
    for verdict in verdicts {
      check_yes_and_no(verb, "{subject} {pointer}", verdict, :restated)
    }
  }
}

test "an above or below that compares stays after the verb" {
  preposition = each("above", "below")
  for subject in list_of("your temperature|the price|it|this|the level of noise") {
    for level in list_of("normal|average|zero|38|the limit|the right level|true north") {
      check_yes_and_no("is", subject, "{preposition} {level}", :restated)
    }
  }
}

test "an above or below doesn't pull a predicate into the subject" {
  subject = each("your son", "it", "this")
  for predicate in list_of("getting the answers|the one|reading the words|ready and the form") {
    check_yes_and_no("is", subject, "{predicate} above right", :restated_or_repeated)
  }
}

// The package knows each of these as a noun and as a verb.
const nouns_or_verbs = list_of("""
  booking|building|meeting|parking|rating|reading|setting|shipping|shopping|spending
  """)

const agents = list_of("""
  your child|the product|this guest|the support team|your oldest child|your son's new school|Ann
  |Fred|Ann Lee|room 12|your son Tom
  """)

test "a word that may end the subject or be its verb is refused" {
  word = nouns_or_verbs[each(0..nouns_or_verbs.size)]
  for subject in agents {
    for predicate in [word, "{word} the car", "{word} a room", "{word} your things"] {
      check_yes_and_no("is", subject, predicate, :repeated)
      for (opening, answer) in [
        ("what", "tea"),
        ("who", "Bo"),
        ("where", "Lima"),
        ("when", "Monday"),
        ("why", "for fun"),
        ("how much", "$5"),
        ("how far", "two miles"),
      ] {
        check("{opening} was {subject} {predicate}", answer, "", :repeated)
      }
    }
  }
}

test "a verb that may be a noun is never made a part of the subject" {
  word = nouns_or_verbs[each(0..nouns_or_verbs.size)]
  check_yes_and_no("is", "the owner of the car", "{word} your things", :restated_or_repeated)
  check("is anyone {word} a room", "no", "no one is {word} a room", :restated_or_repeated)
  check("is anyone {word}", "no", "no one is {word}", :restated)
  for subject in agents {
    statement = "{subject} is still {word} tea"
    check("what is {subject} still {word}", "tea", statement, :restated_or_repeated)
  }

  for ending in ["", " here", " today", " in the hall", " the car", " your things", " it", " Bo"] {
    predicate = word + ending
    check("how many people are {predicate}", "two", "two people are {predicate}", :restated)
    check("how many people were {predicate}", "one", "one person was {predicate}", :restated)
    check("who is {predicate}", "Ann", "Ann is {predicate}", :restated)
    check("which child is {predicate}", "Ann", "Ann is {predicate}", :restated)
    check("which guests are {predicate}", "Al and Jo", "Al and Jo are {predicate}", :restated)
  }

  check("how many people are {word} books", "two", "two people are {word} books", :restated)
}

test "a noun that may be a verb is still read as a noun elsewhere" {
  word = nouns_or_verbs[each(0..nouns_or_verbs.size)]
  for lead in list_of("the|your|your first|your son's|your latest|the overall|your 2026") {
    subject = "{lead} {word}"
    check_yes_and_no("is", subject, "a problem", :restated)
    check("what is {subject}", "ABC", "{subject} is ABC", :restated)
  }

  for noun in ["the hotel {word}", "the date of your hotel {word}"] {
    check_yes_and_no("is", noun, "confirmed", :restated)
    check_yes_and_no("is", "this", noun, :restated)
    check_yes_and_no("is", "the guest", "paying for {noun}", :restated)
  }

  check_yes_and_no("is", "the hotel", "offering group {word}", :restated)
  check(
    "what is the date of the team {word}",
    "May 5",
    "the date of the team {word} is May 5",
    :restated,
  )
  check("how much is {word}", "$5", "{word} is $5", :restated)
  check("how many days is {word}", "two", "{word} is two days", :restated)
  check("how many dollars are {word} fees", "two", "{word} fees are two dollars", :restated)
  check("which day is {word}", "Monday", "{word} is Monday", :restated)
  check("what are {word} fees", "$5", "{word} fees are $5", :restated)
  check("who is {word} for", "guests", "{word} is for guests", :restated)
}

const states =
  list_of("insured|hurt|fully vaccinated|paid|known|insured today|insured and licensed")

test "a verb in -ing inside the subject isn't taken for the question's verb" {
  subject = each("the person", "the guest", "the company", "your friend")
  actions = list_of("""
    driving the car|driving your car|driving it|driving cars|driving to work|living with Ann
    |living alone|checking in|staying in the room|juggling the clubs|currently using the car
    |driving the car or van|driving the car you rented|taking the car this week|going to drive
    |visiting the family|giving them the keys|booking the room|driving her|looking after your son
    |visiting Ann Lee
    """)

  for action in actions {
    for state in states {
      check_yes_and_no("is", "{subject} {action}", state, :repeated)
      check("why is {subject} {action} {state}", "for fun", "", :repeated)
      check("where was {subject} {action} {state}", "Lima", "", :repeated)
    }
  }
}

test "no other verb inside the subject is taken for the question's verb" {
  subjects = list_of("""
    the person driving|the person making the claim|the person having the operation
    |the van leaving the depot|the car being repaired|the car driven by Ann|the car parked outside
    |the car parked in the garage|the person responsible for the car|those driving the car
    """)

  state = each("insured", "registered")
  for subject in subjects {
    check_yes_and_no("is", subject, state, :restated_or_repeated)
  }
}

test "a closing participle that belongs to the predicate leaves it whole" {
  predicates = list_of("""
    getting married|feeling very tired|getting properly treated|getting dressed and fed|being treated
    |being kept informed|planning to get married|going to be vaccinated|working or retired
    |getting the car repaired|having his eyes tested|keeping the door closed|leaving it unlocked
    |taking the pills as prescribed|taking the pills the doctor prescribed|driving the car you rented
    |asking whether it is paid|limping because the dog died|traveling unaccompanied|learning to read
    |planning to travel unaccompanied|helping Ann read|staying with Ahmed|riding a new moped
    |working with the disabled|driving a rented car|insured and licensed|registered as disabled
    |included in the price quoted|aware of the risks involved|required to be insured
    |feeling a bit tired|becoming increasingly isolated|very happily married|saying he paid
    |working as you expected|coughing since the treatment started|driving the car Ann rented
    |making the dog tired
    """)

  subject = each("your son", "the school", "Ann")
  for predicate in predicates { check_yes_and_no("is", subject, predicate, :restated) }
  for definite in ["he", "it", "your son", "Ann"] {
    for predicate in list_of("using the car provided|waking up tired|due to have the car cleaned") {
      check_yes_and_no("is", definite, predicate, :restated)
    }
  }
}
