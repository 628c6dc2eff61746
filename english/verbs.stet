// The verb list, and the forms of its verbs.

import ../terms
import ./slots
import ./words

// Whether a verb takes an object, which decides where an answer can go.
pub type Objects = no_object | optional | required | up_to_two

pub data Verb { base: Text, past: Text, objects: Objects }

pub type Form = base | third_singular | past | participle | gerund

// An entry is "base", "base/past" or "base/past/participle". A missing past is regular, and a
// missing participle is the same as the past.
const without_object = """
  agree apologize appear apply arrive belong come/came/come commute complain consent depart die
  disagree exist expire fall/fell/fallen go/went/gone graduate happen hope hurry laugh listen live
  look occur/occurred participate rain relocate remain reply reside respond retire rise/rose/risen
  sit/sat sleep/slept smile snore snow stand/stood stay suffer swim/swam/swum talk travel vote wait
  wake/woke/woken work
  """
const with_optional_object = """
  answer attend begin/began/begun board break/broke/broken cancel change check clean close continue
  cook dance draw/drew/drawn drink/drank/drunk drive/drove/driven eat/ate/eaten end enter exercise
  fail feel/felt finish fit/fit fly/flew/flown forget/forgot/forgotten grow/grew/grown
  hear/heard help hurt/hurt join know/knew/known land last learn leave/left log/logged
  lose/lost marry meet/met move open park pass plan/planned play practice quit/quit
  read/read register remember renew retake/retook/retaken return ride/rode/ridden run/ran/run
  shop/shopped sign sing/sang/sung smoke speak/spoke/spoken start stop/stopped study
  teach/taught think/thought try turn understand/understood visit walk win/won
  write/wrote/written
  """
const with_object = """
  accept add allow become/became/become book borrow build/built carry catch/caught
  choose/chose/chosen collect complete confirm contact contain cover cut/cut damage declare deliver
  do/did/done drop/dropped earn enjoy expect find/found fix hate have/had hire hit/hit hold/held
  include install intend invite keep/kept like love make/made manage mean/meant miss need notice
  order own pack pick prefer/preferred provide purchase put/put receive recommend rent replace
  report request require reserve save say/said see/saw/seen select serve set/set share ship/shipped
  spend/spent steal/stole/stolen store submit/submitted support update use want watch wear/wore/worn
  weigh wish
  """
const with_two_objects = """
  ask bring/brought buy/bought call charge cost/cost email get/got give/gave/given lend/lent name
  offer owe pay/paid rate sell/sold send/sent show/showed/shown take/took/taken tell/told text
  """

data Entry { verb: Verb, forms: Set<Form> }

// The build tests this of the list. So a change of tense can't add a negation, or replace a
// denial's "never" or the marker that stands for an answer.
type Index = Map<Text, Entry>
  where every word, entry in it {
    word != "never"
      and not slots.is_marker_key(word)
      and words.negation_count(entry.verb.past) == 0
      and words.negation_count(entry.verb.third_singular()) == 0
  }

const entries: Index = index_of([
  (without_object, Objects.no_object),
  (with_optional_object, Objects.optional),
  (with_object, Objects.required),
  (with_two_objects, Objects.up_to_two),
])

// Returns the verb that a lower-case word is the given form of.
pub fn find(word: Str, form: Form) -> Verb? {
  claim if word == "never" or slots.is_marker_key(word) { result is none }
  claim if result is some(verb) {
    terms.negations_in(verb.past) == 0 and terms.negations_in(verb.third_singular()) == 0
  }

  entry = try entries.get(word)
  if entry.forms.has(form) { entry.verb } else { none }
}

// Returns the verb that a lower-case word is any form of.
pub fn find_any(word: Str) -> Verb? { entries.get(word)?.verb }

pub fn has_form(word: Str, form: Form) -> Bool {
  entries.get(word) is some(entry) and entry.forms.has(form)
}

pub fn Verb.third_singular(self) -> Text {
  if @base == "have" { return "has" }
  if before_consonant_y(@base) is some(stem) { return "{stem}ies" }
  if ["s", "x", "z", "ch", "sh", "o"].any(ending => @base.ends_with(ending)) { return "{@base}es" }
  "{@base}s"
}

fn regular_past(base: Str) -> Text {
  if before_consonant_y(base) is some(stem) { return "{stem}ied" }
  "{base.trim_suffix("e")}ed"
}

// Returns "stud" for "study", but none for "stay".
fn before_consonant_y(base: Str) -> Str? {
  stem = try base.strip_suffix("y")
  if stem.last_bytes(1) is "a" | "e" | "o" | "u" { none } else { stem }
}

fn index_of(groups: [(Str, Objects)]) -> Map<Text, Entry> {
  var index = Map<Text, Entry>()
  for (list, objects) in groups {
    for entry in list.words() {
      parts = entry.split('/').list()
      past: Text = if parts.size > 1 { parts[1] } else { regular_past(parts[0]) }
      verb = Verb { base: parts[0], past, objects }
      for (word, form) in spellings(verb, parts.get(2) else past) {
        index.get_or_insert(word, Entry { verb, forms: Set() }).forms.add(form)
      }
    }
  }

  index
}

// These spellings are only for recognizing a word, so it does no harm that some don't exist. The
// doubled ones cover "sitting" and the British "travelled".
fn spellings(verb: Verb, participle: Str) -> List<(Text, Form)> {
  doubled = "{verb.base}{verb.base.last_bytes(1)}"
  var all: List<(Text, Form)> = [
    (verb.base, :base),
    (verb.third_singular(), :third_singular),
    (verb.past, :past),
    ("{doubled}ed", :past),
    (participle, :participle),
    ("{doubled}ed", :participle),
    ("{verb.base}ing", :gerund),
    ("{verb.base.trim_suffix("e")}ing", :gerund),
    ("{doubled}ing", :gerund),
  ]

  if verb.base == "get" { all.push(("gotten", :participle)) }
  all
}
