// The parts that questions are made from. Each part's forms are written out, so the right statement
// is known without any of the package's grammar.

import fullsentence { Person }
import ./helpers { list_of, persons, said }

// Which of a verb's forms a subject takes.
pub type Number = like_i | like_she | like_they

// A subject as a question has it, and then as each of `persons` tells it.
pub data Subject { asked: Text, number: Number, told: List<(Text, Number)> }

fn noun(asked: Str, number: Number) -> Subject {
  Subject { asked, number, told: persons.map(_ => (Text(asked), number)) }
}

fn asker(asked: Str, number: Number) -> Subject {
  var subject = noun(asked, number)
  subject.told[0] = ("you", :like_they)
  subject
}

pub const subjects: List<Subject> = [
  Subject {
    asked: "you",
    number: :like_they,
    told: [
      ("I", :like_i),
      ("you", :like_they),
      ("they", :like_they),
      ("he", :like_she),
      ("she", :like_she),
    ],
  },
  asker("I", :like_i),
  asker("we", :like_they),
  noun("she", :like_she),
  noun("they", :like_they),
  noun("Ann", :like_she),
  noun("Ann Lee", :like_she),
  noun("your son", :like_she),
  noun("your parents", :like_they),
  noun("your oldest child", :like_she),
  noun("the guests", :like_they),
  noun("this customer", :like_she),
  noun("the owner of your flat", :like_she),
]

// What a question, a statement and a denial have for a verb, for each Number or for all of them. A
// word in capitals stands for a form of the main verb, and the _ of a question for its subject.
pub data Tense { asked: Text, told: Text, denied: Text }

fn tense(asked: Str, told: Str, denied: Str) -> Tense { Tense { asked, told, denied } }

pub const tenses: List<Tense> = [
  tense("do/does/do _ GO", "GO/GOES/GO", "do/does/do not GO"),
  tense("did _ GO", "WENT", "did not GO"),
  tense("do/does/do _ usually GO", "usually GO/GOES/GO", "do/does/do not usually GO"),
  tense("did _ really GO", "really WENT", "did not really GO"),
  tense("do/does/do _ want to GO", "want/wants/want to GO", "do/does/do not want to GO"),
  tense("did _ have to GO", "had to GO", "did not have to GO"),
  tense("have/has/have _ GONE", "have/has/have GONE", "have/has/have not GONE"),
  tense("had _ GONE", "had GONE", "had not GONE"),
  tense(
    "have/has/have _ recently GONE",
    "have/has/have recently GONE",
    "have/has/have not recently GONE",
  ),
  tense("have/has/have _ been GOING", "have/has/have been GOING", "have/has/have not been GOING"),
  tense("am/is/are _ GOING", "am/is/are GOING", "am/is/are not GOING"),
  tense("was/was/were _ GOING", "was/was/were GOING", "was/was/were not GOING"),
  tense("am/is/are _ going to GO", "am/is/are going to GO", "am/is/are not going to GO"),
  tense("can _ GO", "can GO", "cannot GO"),
  tense("could _ GO", "could GO", "could not GO"),
  tense("may _ GO", "may GO", "may not GO"),
  tense("must _ GO", "must GO", "need not GO"),
  tense("shall _ GO", "shall GO", "shall not GO"),
  tense("should _ GO", "should GO", "should not GO"),
  tense("will _ GO", "will GO", "will not GO"),
  tense("would _ GO", "would GO", "would not GO"),
  tense("will _ be GOING", "will be GOING", "will not be GOING"),
  tense("would _ have GONE", "would have GONE", "would not have GONE"),
  tense("would _ like to GO", "would like to GO", "would not like to GO"),
]

// Fills in a tense's pattern. The verb is its five forms, as in "go goes went gone going".
pub fn conjugated(pattern: Str, number: Number, verb: Str) -> Text {
  forms = verb.words().list()
  pattern.words()
    .map(word => {
      chosen = if word.has('/') { word.split('/').list()[Int(number)] } else { word }
      at = ["GO", "GOES", "WENT", "GONE", "GOING"].find(chosen) else return chosen
      forms[at]
    })
    .join(" ")
}

// Each row has a word as each of `persons` says it, so a question has its second. "You" is an
// object here.
const pronouns = list_of("""
  my your their his her|me you them him her|mine yours theirs his hers|your our our our our
  |you us us us us
  """)

pub fn retold(phrase: Str, person_at: Size) -> Text {
  phrase.words()
    .map(word => {
      forms = pronouns.first_where(row => row.words().get(1) == word) else return Text(word)
      Text(forms.words().list()[person_at])
    })
    .join(" ")
}

// What's said of a subject: a verb's five forms, and the words after it in a question and in its
// statement.
pub data Predicate { verb: Text, asked: Text, told: Text }

// Whether the package can't tell where a subject ends, given the question's verbs with the subject
// among them. Such a question may be repeated, and every other has to become its statement.
fn is_in_doubt(opening: Str, subject: Subject, verbs: Str) -> Bool {
  if subject.asked is "you" | "I" | "we" | "she" | "they" { return false }
  (auxiliary, after) = verbs.cut_text(" {subject.asked} ")
  next = after else ""

  // "Like" may be a preposition.
  if next.starts_with("like") { return true }

  // "Oldest" isn't listed, and may be the noun before "child pay".
  if subject.asked == "your oldest child" {
    return next is "check" | "fly" | "leave" | "pay" | "stay" | "study" | "travel" | "visit"
      or next is "sign" | "turn"
  }

  // This has the shape of "who is the owner of the car driving the van".
  asks_for_noun = opening.cut(' ').0 is "what" | "which" | "who" or opening.starts_with("how m")
  subject.asked == "the owner of your flat" and auxiliary is "is" | "was" and asks_for_noun
}

// Whether "she" or "they" would stand for two parties, so that the question has to be repeated.
fn is_shared(subject: Subject, question: Str, person: Person) -> Bool {
  question.words().has("you")
    and (subject.asked, person) is ("she", :third(:she)) | ("they", :third(:they))
}

// Returns each wrong result that a question of this shape gets, over all subjects and persons.
pub fn mistakes(
  opening: Str,
  asked: Str,
  told: Str,
  predicate: Predicate,
  answer: Str,
) -> List<Text> {
  var found = List<Text>()
  for subject in subjects {
    verb = conjugated(asked, subject.number, predicate.verb).replace("_", subject.asked)
    question = "{opening} {verb} {predicate.asked}".trim()
    for at, person in persons {
      (name, number) = subject.told[at]
      start = if subject.asked is "you" | "I" | "we" { name } else { retold(name, at) }
      right = "{start} {conjugated(told, number, predicate.verb)} {retold(predicate.told, at)}"
      result = said(question, answer, person)
      expected = if is_shared(subject, question, person) { none } else { some(right.trim()) }
      if result == expected or (result is none and is_in_doubt(opening, subject, verb)) { continue }
      found.push("{question} + {answer} => {result else "repeated"}")
    }
  }

  found
}
