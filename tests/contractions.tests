// A question word's "'s" may stand for "is" or "has". The question that's spelled out says what's
// right.

import ./helpers { list_of, persons, said }

const subjects = list_of("he|she|Ann|your son|the driver")

// Each has a _ where the subject goes, and then an answer.
const with_has: List<(Text, Text)> = [
  ("where has _ been", "Lima"),
  ("where has _ gone", "Lima"),
  ("where has _ lived", "Lima"),
  ("where has _ left your bags", "the hotel"),
  ("when has _ been driving", "Monday"),
  ("when has _ sold the car", "Monday"),
  ("how has _ been", "fine"),
  ("why has _ left", "illness"),
  ("why has _ called us", "illness"),
  ("what has _ eaten", "nuts"),
  ("what has _ already bought", "nuts"),
  ("who has _ worked for", "Bo"),
  ("who has _ visited", "Bo"),
  ("who has already paid", "Bo"),
  ("who has just left", "Bo"),
]

const with_is: List<(Text, Text)> = [
  ("where is _ going", "Lima"),
  ("where is _ employed", "Lima"),
  ("when is _ expected", "Monday"),
  ("why is _ tired", "illness"),
  ("what is _ called", "Bo"),
  ("what is _ eating", "nuts"),
  ("who is _ married to", "Bo"),
  ("who is already here", "Bo"),
  ("what is your preferred language", "Urdu"),
  ("what is your longest lived pet", "Rex"),
  ("what is the amount paid", "$5"),
  ("what is the number of hours worked", "5"),
  ("what is the last place you lived", "Lima"),
]

test "\"'s\" for \"has\" falls back" {
  (pattern, answer) = with_has[each(0..with_has.size)]
  for subject in subjects {
    question = pattern.replace("_", subject)
    for person in persons {
      expect said(question.replace(" has ", "'s "), answer, person) is none
    }
  }
}

test "\"'s\" for \"is\" gives what \"is\" gives" {
  (pattern, answer) = with_is[each(0..with_is.size)]
  for subject in subjects {
    question = pattern.replace("_", subject)
    for person in persons {
      right = said(question, answer, person)
      expect right is not none and said(question.replace(" is ", "'s "), answer, person) == right
    }
  }
}
