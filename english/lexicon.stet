// The small classes of words that show where one part of a question ends and the next begins.

import ./verbs
import ./words { Word, key_at, set_of }

pub const subject_pronouns = set_of("i you he she it we they")
pub const object_pronouns = set_of("me you him her it us them")
pub const articles = set_of("a an the")
pub const possessives = set_of("my your his her its our their")
pub const demonstratives = set_of("this that these those")
pub const quantifiers = set_of("""
  all another any both each either enough every few many most much several some
  """)

pub const prepositions = set_of("""
  about above across after against along among around as at before behind below beside between
  beyond by during for from in inside into like near of on onto outside over per since than through
  till to toward towards under until upon via with within without
  """)

pub const conjunctions = set_of("and or but ,")
pub const question_words = set_of("what which who whom whose where when why how")

// These begin a clause inside another.
pub const subordinators = set_of("although because if once though unless when whether while")

// These can stand between a subject and its verb.
pub const adverbs = set_of("""
  actually already also always currently definitely ever frequently fully generally just legally
  mainly mostly never normally now occasionally often only originally personally previously primarily
  really recently regularly sometimes still typically usually
  """)

// These can follow "is" by themselves.
pub const adjectives = set_of("""
  able accessible accurate active afraid alive allergic alone asleep available awake aware bad better big
  black blue busy cheap clean clear close cold comfortable complete confident convenient correct
  dangerous deep different difficult due early easy eligible empty excellent expensive fair familiar
  far fast fine free friendly full good great green happy hard healthy heavy helpful high hot hungry
  ill important large late likely long low necessary new nice ok okay old open painful poor possible
  pregnant present quiet ready red responsible right sad safe serious severe short sick slow small
  suitable sure tall terrible true unhappy unwell urgent useful valid warm well white wide wrong
  worse young
  """)

// These come before a noun, and so don't end a subject.
const modifiers = set_of("""
  annual average best current daily favorite favourite final first fourth last main monthly next
  other own previous primary same second third total usual weekly whole
  """)

pub const degrees = set_of("""
  completely extremely fairly highly less moderately more pretty quite rather slightly so somewhat
  too totally very
  """)

// These say when or where with no preposition.
pub const time_adverbs = set_of("immediately later now soon today tomorrow tonight yesterday")
pub const place_adverbs = set_of("""
  abroad anywhere downstairs downtown elsewhere everywhere here indoors nearby online outdoors
  overseas somewhere there upstairs
  """)

// These are for a person, and don't say which one.
pub const indefinite_persons = set_of("anybody anyone everybody everyone somebody someone")
const person_nouns = set_of("""
  adult applicant child children customer driver employee father guest holder individual man manager
  member men mother owner parent passenger patient people person student visitor woman women
  """)

pub fn is_person_noun(key: Str) -> Bool { person_nouns.has(key.trim_suffix("s")) }

// These are also forms of verbs, but after another noun they're likelier to be nouns.
const verb_like_nouns = set_of("""
  answer board book break call change charge check cook cost cover cut damage dance drink drive drop
  email end exercise fall fit fix fly help hire hit hold land leave log look move name offer order
  pack park pass pay pick plan practice purchase rain rate register rent reply report request
  reserve return ride rise run set share ship shop show sign sleep smile smoke snow stand start stay
  stop store study support talk text travel turn update use visit vote wait walk watch wish work
  booking building ceiling clothing evening meeting morning parking rating reading setting shipping
  shopping spending spring thing training wedding anything everything something
  bed hundred shed speed
  """)

pub fn is_verb_like_noun(key: Str) -> Bool { verb_like_nouns.has(key) }

pub fn is_base_verb(key: Str) -> Bool { key == "be" or verbs.has_form(key, :base) }

// The first position from start on that isn't an adverb's.
pub fn after_adverbs(phrase: [Word], start: Size) -> Size {
  var at = start
  while at < phrase.size and adverbs.has(phrase[at].key) { at += 1 }
  at
}

// Whether a phrase has a word that may join a second verb to its first.
pub fn may_join_verbs(phrase: [Word]) -> Bool {
  for at, word in phrase {
    if conjunctions.has(word.key) { return true }

    // These have other uses, as in "Marks & Spencer" or "did you eat then".
    if word.key is "&" | "and/or" | "then" and is_base_verb(key_at(phrase, at + 1)) { return true }
  }

  false
}

pub fn is_participle(key: Str) -> Bool {
  if verb_like_nouns.has(key) { return false }
  key is "been" | "born"
    or verbs.has_form(key, :participle)
    or (key.size > 3 and key.ends_with("ed") and not is_base_verb(key))
}

pub fn is_past(key: Str) -> Bool { verbs.has_form(key, :past) or is_participle(key) }

pub fn is_gerund(key: Str) -> Bool {
  key.size > 4 and key.ends_with("ing") and not verb_like_nouns.has(key) and not is_base_verb(key)
}

pub fn is_modifier(key: Str) -> Bool {
  modifiers.has(key)
    or adjectives.has(key)
    or is_participle(key)
    or key.ends_with("'s")
    or key.ends_with("s'")
}

pub fn is_determiner(key: Str) -> Bool {
  articles.has(key) or possessives.has(key) or demonstratives.has(key) or quantifiers.has(key)
}

// Other determiners may begin a time, as in "this week", or stand alone.
pub fn begins_noun_phrase(key: Str) -> Bool { articles.has(key) or possessives.has(key) }

// Whether a word can be a noun, an adjective or a verb.
pub fn is_content(key: Str) -> Bool {
  not (key.is_empty()
    or is_determiner(key)
    or subject_pronouns.has(key)
    or object_pronouns.has(key)
    or prepositions.has(key)
    or conjunctions.has(key)
    or question_words.has(key)
    or subordinators.has(key)
    or adverbs.has(key))
}
