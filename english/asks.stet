// Reads the words that open a question, such as "with whom" or "which room".

import ./clauses
import ./lexicon
import ./words { Word, key_at }

// What a question asks for. A case's words are those that follow the question word.
pub type Topic = person | thing(List<Word>)

// The size is how many of the question's words were read.
pub data Ask { preposition: Word?, topic: Topic, size: Int }

pub fn read(question: [Word]) -> Ask? {
  has_preposition = lexicon.prepositions.has(key_at(question, 0))
  start = if has_preposition { 1 } else { 0 }
  size = try question.find_where(word => clauses.auxiliary_of(word.key) is not none)
  if size <= start { return none }
  topic = try topic_of(question[start..size])
  Ask { preposition: if has_preposition { question[0] } else { none }, topic, size }
}

fn topic_of(opening: [Word]) -> Topic? {
  tail = opening[1..]
  if not is_noun_phrase(tail) { return none }
  match opening[0].key {
    "who" | "whom" if tail.is_empty() => :person
    "what" | "which" => :thing(tail)
    else => none
  }
}

fn is_noun_phrase(phrase: [Word]) -> Bool {
  phrase.all(word => {
    lexicon.is_content(word.key)
      or lexicon.is_determiner(word.key)
      or word.key is "of" | "per" | "in"
  })
}
