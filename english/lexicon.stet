// The small classes of words that show where one part of a question ends and the next begins.

import ./words { set_of }

pub const subject_pronouns = set_of("i you he she it we they")
pub const object_pronouns = set_of("me you him her it us them")
pub const articles = set_of("a an the")
pub const possessives = set_of("my your his her its our their")
pub const demonstratives = set_of("this that these those")
pub const quantifiers = set_of("""
  all another any both each either enough every few many most much several some
  """)

pub const prepositions = set_of("""
  about above across after against along among around as at before behind below beside between
  beyond by during for from in inside into like near of on onto outside over per since than through
  till to toward towards under until upon via with within without
  """)

pub const conjunctions = set_of("and or but ,")
pub const question_words = set_of("what which who whom whose where when why how")

// These begin a clause inside another.
pub const subordinators = set_of("although because if once though unless when whether while")

// These can stand between a subject and its verb.
pub const adverbs = set_of("""
  actually already also always currently definitely ever frequently fully generally just legally
  mainly mostly normally now occasionally often only originally personally previously primarily
  really recently regularly sometimes still typically usually
  """)

pub fn is_determiner(key: Str) -> Bool {
  articles.has(key) or possessives.has(key) or demonstratives.has(key) or quantifiers.has(key)
}

// Whether a word can be a noun, an adjective or a verb.
pub fn is_content(key: Str) -> Bool {
  not (key.is_empty()
    or is_determiner(key)
    or subject_pronouns.has(key)
    or object_pronouns.has(key)
    or prepositions.has(key)
    or conjunctions.has(key)
    or question_words.has(key)
    or subordinators.has(key)
    or adverbs.has(key))
}
