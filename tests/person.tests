import fullsentence { Pronoun, Sentence, restate }
import ./helpers { list_of, persons, said }

fn first(question: Str) -> Text? { said(question, "yes", :first) }
fn she(question: Str) -> Text? { said(question, "yes", :third(:she)) }

test "each person has its pronouns and its verb" {
  question = "Do you carry your bags yourself?"
  expect said(question, "yes", :first) == "I carry my bags myself."
  expect said(question, "yes", :second) == "You carry your bags yourself."
  expect said(question, "yes", :third(:they)) == "They carry their bags themselves."
  expect said(question, "yes", :third(:he)) == "He carries his bags himself."
  expect said(question, "no", :third(:she)) == "She does not carry her bags herself."
}

test first {
  "are you ready"                     => "I am ready"
  "Were you late?"                    => "I was late."
  "Is this bag yours?"                => "This bag is mine."
  "Can we contact you?"               => "You can contact me."
  "Am I speaking to your doctor?"     => "You are speaking to my doctor."
  "Do you want us to help you pack?"  => "I want you to help me pack."
  "May we send you offers?"           => "You may send me offers."
  "Do you think you're ready?"        => "I think I am ready."
  "Did you say you'd come?"           => "I said I'd come."
  "Did you like the room you booked?" => "I liked the room I booked."
  "Is there a book you use?"          => "There is a book I use."
  "Do you like that book you read?"   => "I like that book I read."
  "Did we hear from you last week?"   => none
  "Did they treat you well?"          => "They did treat me well."
  "Will you pay before you leave?"    => "I will pay before I leave."
  "Did Ann arrive before you?"        => "Ann arrived before me."
  "Are you a US citizen?"             => "I am a US citizen."
  "are you a us citizen"              => "I am a us citizen"
  "Do you have type I diabetes?"      => "I have type I diabetes."
  "Do you work in a coal mine?"       => "I work in a coal mine."
  "Did you send a thank you note?"    => "I sent a thank you note."
  "Are you taller than I?"            => none
  "Did Ann see Bo and you?"           => none
  "Do you think I'm late?"            => "I think you are late."
  "Are you sure you've paid?"         => "I am sure I have paid."
  "Do you think you´re ready?"        => "I think I am ready."
  "Do you think you'll come?"         => "I think I will come."
}

test she {
  "Have you paid?"                       => "She has paid."
  "Can we call you tomorrow?"            => "We can call her tomorrow."
  "Do you juggle?"                       => "She does juggle."
  "Do you smoke when you usually drive?" => "She smokes when she usually drives."
  "Did you say that you were ill?"       => "She said that she was ill."
  "Do you smoke when you juggle?"        => none
  "Do you smoke when you eat and drink?" => none
  "Do you smoke when you drink & drive?" => none
  "Are you over 18 and work here?"       => none
  "Are you at home or work?"             => "She is at home or work."
  "Are you sure you can read and write?" => "She is sure she can read and write."
}

test "a question that's only repeated keeps its own point of view" {
  expect said("Don't you smoke?", "no", :first) is none
}

test "the asker becomes \"you\" in the first person, and otherwise stays" {
  (asked, told) = each(
    ("for me", "for you"),
    ("my room", "your room"),
    ("mine", "yours"),
    ("by myself", "by yourself"),
    ("for us", "for you"),
    ("our room", "your room"),
    ("ours", "yours"),
    ("by ourselves", "by yourself"),
  )
  for person in persons {
    expect said("is it {asked}", "yes", person)
      == "it is {if person == :first { told } else { asked }}"
  }
}

test "\"yourselves\" is whoever answers" {
  expect first("Did you enjoy yourselves?") == "I enjoyed myself."
}

test "an inner verb whose tense or agreement is in doubt falls back" {
  expect she("Did it ring when you put it down?") is none
  expect she("Is it true that you'll've paid?") is none
}

test "a \"you\" that's an object doesn't become the next verb's subject" {
  expect first("Do you think the person who called you was rude?")
    == "I think the person who called me was rude."
  expect first("Do you know if the person with you is ill?")
    == "I know if the person with me is ill."
}

test "a second verb isn't left behind in the old person or tense" {
  expect she("Do you confirm that you are over 18 and live here?") is none
  expect she("Do you own and/or rent a car?") == "She does own and/or rent a car."
  expect first("Did you eat then leave?") == "I did eat then leave."
}

test "a word that's only spelled like a pronoun isn't swapped, and a real one is" {
  expect first("do you have us citizenship") == "I have us citizenship"
  expect first("Did you read Section I carefully?") == "I read Section I carefully."
  expect first("Is this the part I ordered?") == "This is the part you ordered."
  expect first("Is it for you/your family?") is none
}

test "\"I\" is a numeral or the asker, whichever noun comes before it" {
  noun = each("type", "class", "stage", "part", "level", "section", "schedule", "chapter", "form")
  title = noun[..1].upper_ascii() + noun[1..]
  for ending in ["of it", "today", "carefully"] {
    expect first("did you finish {title} I {ending}") == "I finished {title} I {ending}"
  }

  expect first("are you in the phase I study") is none
  for verb in ["need", "chose", "ordered", "should take", "usually take"] {
    for written in [noun, title] {
      expect first("is this the {written} I {verb}") == "this is the {written} you {verb}"
    }
  }
}

test "\"us\", \"ME\" and \"mine\" are only swapped where they're the asker" {
  for rest in list_of("""
    have us citizenship|pay in us dollars|hold a valid us passport|live in Portland, ME|have ME
    |work in the coal mine|mine coal|own a big gold mine
    """) {
    if said("do you {rest}", "no", :first) is some(text) { expect text == "I do not {rest}" }
  }

  expect first("will you give us feedback") == "I will give you feedback"
  expect first("will you send us dollars") == "I will send you dollars"
  expect first("is there coal for us") == "there is coal for you"
  expect first("did you use mine today") == "I used yours today"
}

// Each has a _ where a pronoun can go.
const marked = list_of("_/Ann|Ann/_|Ann,_|_&Ann|_*|_…")

test "a pronoun with a mark against it is never left in the wrong person" {
  pattern = marked[each(0..marked.size)]
  for pronoun in ["you", "yourself", "yours", "me", "us"] {
    question = "is it for {pattern.replace("_", pronoun)}"
    for person in persons {
      is_kept = person == :second or (person != :first and pronoun is "me" | "us")
      expect (said(question, "yes", person) is not none) == is_kept
    }
  }
}

test "whoever answers isn't given the pronoun that the question has for someone else" {
  expect said("Do you know his name?", "yes", :third(:he)) is none
  expect said("Did he call you?", "yes", :third(:he)) is none
  expect said("Did they call you?", "no", :third(:they)) is none
  expect restate("Do you know his name?", "yes", :third(:she))
    == Sentence { text: "She knows his name.", kind: :confirmation }
  expect said("Do your children have their passports?", "yes", :third(:they))
    == "Their children have their passports."
  expect said("Do you know him?", "yes", :third(:he)) == "He knows him."
}

// Each is a question with a _ for someone else's pronoun, and its answer.
const with_other_subject: List<(Text, Text)> = [
  ("Did _ call you?", "yes"),
  ("Did _ call You?", "no"),
  ("Do you think _ paid?", "no"),
  ("Do you think _'ll pay?", "yes"),
  ("Do you think _ʼd pay?", "yes"),
  ("Did _ say you're late?", "yes"),
  ("Did _ say you’d pay?", "yes"),
  ("Do you think it/_ paid?", "yes"),
  ("When did _ call you?", "Monday"),
  ("Why do you think _ left?", "the rain"),
]

const with_other_owner: List<(Text, Text)> = [
  ("Do you know _ name?", "yes"),
  ("Has _ son paid you?", "no"),
  ("Who gave you _ key?", "Ann"),
  ("Where did you park _ car?", "the garage"),
  ("Which of _ books do you want?", "Emma"),
]

test "a question with \"you\" falls back in just the person whose word it has" {
  (pronoun, subject, owner) =
    each((Pronoun.he, "he", "his"), (Pronoun.she, "she", "her"), (Pronoun.they, "they", "their"))
  is_in_capitals = each(false, true)
  for (pairs, word) in [(with_other_subject, subject), (with_other_owner, owner)] {
    for (pattern, answer) in pairs {
      question = pattern.replace("_", if is_in_capitals { word.upper_ascii() } else { word })
      for person in persons {
        expect (said(question, answer, person) is none) == (person == :third(pronoun))
      }

      expect restate(question, none, :third(pronoun)).kind == :skipped
    }
  }
}

test "no other word, and no answer, makes it fall back" {
  for person in persons {
    for word in list_of("him|them|hers|theirs|himself|the shed|this hero|heirs|HE1") {
      expect said("Did you pay for {word}?", "yes", person) is not none
    }

    for word in list_of("he|she|they|his son|her son|their son") {
      for rest in list_of("your bill|yours|the young man") {
        expect said("Did {word} pay {rest}?", "yes", person) is not none
      }
    }

    for answer in list_of("his son|her son|their son") {
      expect said("Who did you pay?", answer, person) is not none
    }
  }
}

test "a \"US\" that capitals hide isn't left to mean whoever answers" {
  expect first("DO YOU WANT US TO CALL?") is none
  expect first("DO YOU LIVE IN THE US?") == "I LIVE IN THE US."
  expect first("Do you pay US taxes?") == "I pay US taxes."
}

// Each is a question with a _ where "US" can go, and its answer.
const in_capitals: List<(Text, Text)> = [
  ("DO YOU WANT _ TO CALL?", "yes"),
  ("DID YOU PAY _?", "no"),
  ("WILL YOU CALL _, PLEASE?", "yes"),
  ("DO YOU THINK YOU'RE READY FOR _?", "yes"),
  ("WILL YOU VISIT _ AT THE CAFÉ?", "yes"),
  ("WILL YOU CALL _ FROM THE US?", "yes"),
  ("DID YOU LEAVE THE US FOR _?", "no"),
  ("WHEN WILL YOU VISIT _?", "Monday"),
  ("WHAT'S YOUR NAME FOR _?", "Acme"),
]

test "in capitals, \"US\" falls back in just the first person, unless it has an article" {
  (pattern, answer) = in_capitals[each(0..in_capitals.size)]
  for person in persons {
    for phrase in list_of("US|US/ANN|US STAFF|US-BASED STAFF|A 2020 US AGENT") {
      expect (said(pattern.replace("_", phrase), answer, person) is none) == (person == :first)
    }

    for phrase in list_of("THE US|A US AGENT|A US-BASED AGENT|USERS|RUSS|U.S. STAFF") {
      expect said(pattern.replace("_", phrase), answer, person)?.contains(phrase) == true
    }

    // One lower-case letter shows that the capitals of "US" were chosen.
    for phrase in list_of("US iPHONES|US CAFéS") {
      expect said(pattern.replace("_", phrase), answer, person)?.contains(phrase) == true
    }
  }
}
