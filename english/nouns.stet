// Fits an answer to a question that asks for a person or a thing.

import ./clauses { Agreement }
import ./gaps
import ./lexicon
import ./words { Word, key_at, set_of }

// A thing of these kinds is known by its number, as "room 12" is.
const numbered = set_of("""
  apartment bus channel flight floor gate level option page platform room route row seat size table
  terminal version
  """)

// Returns the words that take the place of "what" or "which" and its noun.
pub fn thing(noun: [Word], answer: [Word]) -> List<Word> {
  is_number = answer is [only] and only.key.get(0) is some('0'..='9') and not is_ordinal(only.key)
  if is_number and noun.size == 1 and numbered.has(noun[0].key) {
    [noun[0], gaps.marker()]
  } else {
    [gaps.marker()]
  }
}

pub fn is_ordinal(key: Str) -> Bool {
  key.get(0) is some('0'..='9') and key.last_bytes(2) is "st" | "nd" | "rd" | "th"
}

table irregular_singular(plural: Str) -> Str? {
  "people"   => "person"
  "children" => "child"
  "men"      => "man"
  "women"    => "woman"
  "feet"     => "foot"
  "teeth"    => "tooth"
  "wives"    => "wife"
  "knives"   => "knife"
  "lives"    => "life"
  "loaves"   => "loaf"
  "shelves"  => "shelf"
  "halves"   => "half"
  "series"   => "series"
  "species"  => "species"
  else       => none
}

pub fn is_plural(key: Str) -> Bool {
  irregular_singular(key) is not none
    or (key.ends_with("s") and key.last_bytes(2) is not "ss" | "us" | "is" | "'s")
}

// These break the rules below for whether a plural's "e" belongs to its singular.
const keep_e = set_of("aches brownies calories cookies headaches movies pies smoothies ties")
const drop_e = set_of("bonuses buses campuses heroes lenses potatoes tomatoes viruses")

pub fn singular(plural: Str) -> Text {
  key = plural.lower_ascii()
  if irregular_singular(key) is some(irregular) { return irregular }
  if keep_e.has(key) { return plural.trim_suffix("s") }
  if plural.strip_suffix("ies") is some(stem) { return "{stem}y" }
  drops_e = drop_e.has(key) or ["sses", "xes", "ches", "shes"].any(ending => key.ends_with(ending))
  plural.trim_suffix(if drops_e { "es" } else { "s" })
}

// How a verb agrees with an answer that's its subject, or none if the answer can't be one.
pub fn agreement(answer: [Word]) -> Agreement? {
  first = key_at(answer, 0)
  if lexicon.prepositions.has(first) or first == "myself" { return none }
  if answer.size == 1
      and (lexicon.object_pronouns.has(first) or lexicon.subject_pronouns.has(first)) {
    return none
  }

  if answer.any(word => word.key is "and" | "&") or first is "both" | "these" | "those" {
    return :plural
  }

  // A capital is taken for a name's, since "James" is one person.
  end = answer.find_where(word => lexicon.prepositions.has(word.key)) else answer.size
  head = answer[end - 1]
  if is_plural(head.key) and not head.is_label() { :plural } else { :third_singular }
}
