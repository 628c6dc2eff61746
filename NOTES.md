# Notes

## Open questions
There are none.

## Rules that must always hold
1. My answer is repeated in my own words. Only a yes or a no is turned into something else, or "both", "all", "neither" or "none" to a listed choice.
2. When my no becomes a statement, it has exactly one negation. When my yes does, it has none.
3. Nothing is denied unless I said no, or "neither" or "none" to a listed choice, and a denial has exactly one negation. If I skip a question, nothing is said on my behalf.
4. A negative question, or one that isn't understood, falls back. A question that falls back is repeated as it was asked, followed by my answer.
5. A statement keeps the question's tense, and speaks of me in the person that the caller chose.
6. Nothing that I type or say crashes the form.
7. A program that adds the package as README.md says can build and call it, and gets the text and kind that the package's own tests expect.
8. Where "any" may mean "whichever", by the rule below, my yes or no is never read back as saying more or less than I said.
9. A statement of a choice says that I chose every option that I named, in my own words, and nothing that I didn't pick.
10. An answer that wasn't offered is never read back as a choice.
11. When my "one" or "1" takes a list's place, the statement never has a plural noun straight after it.
12. A finished sentence says what the plain one says, with the same words in the same order.
13. In a declaration, or where the subject begins with "a", "an" or a number, by the rules below, my yes or no is never read back as saying more or less than I said.

## Other rules
- An answer's "my sister" keeps its wording. Outside the first person, an answer that speaks of "me" or "my" is put in quotation marks, so that it isn't taken for the asker's: `Your contact is "my sister".`
- A skipped question gives the question alone, marked as skipped.
- A plain statement's capital and full stop follow its question's. A finished statement, confirmation or denial gets both, whatever its question had. A fallback and a skipped question get neither.
  - Only the letters a to z become capitals. A first word that has one of A to Z inside it, such as "eBay", is left alone, and so is an answer that begins the sentence.
  - The stop comes after a closing quotation mark. It isn't added after a full stop or an exclamation mark, even one just inside that quotation mark.
- Yes is "yes", "yeah", "yep", "yup" or "y", and no is "no", "nope", "nah" or "n", in any case, and perhaps followed by "please", "thanks" or "thank you". Anything longer, such as "no idea" or "yes, on Sundays", falls back.
- A yes or a no to a question such as "how many" falls back. Without options, so does any other answer to a yes-or-no question, even "tea" to "tea or coffee".
- Without options, a yes or a no to a question with "or" gives a statement, since the words don't tell "Are you married or single?" from "Do you smoke or drink?".
- An answer falls back if it evades the question ("skip", "I'd rather skip this one", "next question", "maybe", "n/a"), has a negation ("not sure", "none"), or is a sentence already. A sentence is known by a pronoun at its start or a verb such as "is" or "would", and after "what happened" by other verbs too. But "nothing", "nobody", "no one" and "never" are used where they fit, and a sentence can answer "why".
- A question is negative if it has a word such as "not", "n't", "no", "never", "nobody" or "hardly" anywhere, even in "no-smoking" or "nobody's", and in "dont" without its apostrophe. "Without" doesn't count.
- "Rarely" and "seldom" don't make a question negative, so a no to "Do you rarely smoke?" gives "You do not rarely smoke."
- Nor does "non-", so a no to "Are you a non-smoker?" gives "You are not a non-smoker."
- Each of ’ ‘ ʼ ´ and ` is read as an apostrophe, though a question with ‘ falls back, as if it had a quotation.
- A question falls back if it has a quotation, brackets, "y/n" or a second question. That's known by a question mark, or by what follows a comma, "and", "or" or "but", as in "and do you drink" or "and for how long". Whatever follows "if so" or "if yes" counts as one too, with or without a comma, unless it's a condition such as "if so required". A closing "please" is dropped.
- A question word's "'s" is read as "is". Where a participle shows that it may be "has", as in "Who's already paid?" or "Where's he been?", the question falls back.
- "Above" or "below" belongs to the subject when all that follows it is one of "correct", "accurate", "complete", "right" or "true": "The information above is correct." Otherwise it doesn't: "Your temperature is above normal."
- After a form of "be", a question falls back if a word that's listed both as a noun and as a verb in "-ing" comes straight after the subject's noun, and either ends the question or comes before an article or a possessive. So "What is your child reading?" falls back, and so does "What is your meter reading?". The words are "booking", "building", "meeting", "parking", "rating", "reading", "setting", "shipping", "shopping" and "spending".
- A noun after "of" counts as the subject's noun there only where the word in "-ing" would otherwise end the subject, before an article or a possessive. So "Is the quality of the product meeting your needs?" falls back, and "What is the date of your hotel booking?" gives a statement.
- Such a word is a verb in "How many cars are parking?", "Which child is parking?" and "Who is parking?", and a noun in "How much is parking?".
- After a form of "be", a question falls back if its verb in "-ing" may be a part of the subject, because a participle closes it: "Is the person driving the car insured?". It doesn't where that participle goes with the words before it, as in "getting married", "getting the car repaired" or "driving the car you rented". "Is the car parked in the garage insured?" falls back too.
- A question that asks for a noun falls back if its subject is a person "of" something, and a listed verb in "-ing" follows: "What is the owner of the car eating?" or "Who is the owner of the car driving the van?". "Block" isn't listed, so "Who is the owner of the car blocking the gate?" gives a statement. So does "What is the name of the person paying?". Only some twenty nouns are known to be persons. A word that's also listed as a noun isn't taken for the verb here, so "What is the owner of the car reading?" is read like "What is the date of your hotel booking?".
- "Like" after a noun may be a verb or a preposition, so "Does your son like tea?" and "Would your guest like a wake-up call?" fall back. It's a preposition where a word that can only be a verb follows its noun, as in "Do guests like Ann arrive late?".
- In a question, "you" is whoever answers, and "I" or "we" is whoever asks. The first person swaps them, so "Can we call you?" gives "You can call me." The third person changes only "you".
- In the third person, a question falls back if it has both the word "you" and one of the chosen person's own words: "he" or "his", "she" or "her", "they" or "their". They count in "you're", "he's" and "his/her" too. "Your" alone doesn't count, and nor does "him" or "them", so "Do you know him?" as "he" gives "He knows him."
- In the first person, a question that has "US" and no lower-case letter falls back, unless "THE" or "A" comes straight before each "US". It counts in "US-BASED" too.
- A question falls back if a pronoun that has to change is in doubt, or is joined to another word, as in "you/your family".
- A fallback and a skipped question aren't put into the chosen person.
- "Do", "does" or "did" stays where a verb that isn't listed would have to change, or where a word such as "and", "&" or "then" may join a second verb: "You did juggle."
- A no doesn't say more than it meant. "Must you leave?" gives "You need not leave", and a no to "might you" or "is everyone" falls back. So does "nobody", "nothing" or "never" after "must" or "might".
- A no falls back where the subject begins with "a", "an" or a number, in words or digits, unless it's "a" or "an" and the question ends in "needed" or "required". So do "neither" and "none" to a listed choice. "50%" and "two-thirds of" count as numbers, and "one-way", "2nd" and "24-hour" don't.
- A yes turns "any" into "some", and a no turns "some" into "any". The terms of a promise or an acknowledgement aren't reworded, so a yes to "Do you agree to pay for any damage?" falls back.
- "Any", "anyone", "anybody", "anything", "anywhere" or "anytime" may mean "whichever" where it comes anywhere after "can", "could", "may", "able", "willing", "happy", "available" or a form of "accept", or begins the subject of a question that ends in "OK", "okay", "fine" or "acceptable". There a no falls back, and so does a yes that would change that word, or another "any" in such a subject. Only spelling counts, so the month of May does too, and so do "O.K.", "anyone's" and "able/willing".
- A declaration is whatever follows "free from", "free of", "deny", "release", "guarantee", "pledge", "swear" or "commit to". A yes falls back if it would change an "any", "anything" or the like there. After "free from" or "free of", a no falls back too if such a word follows, or if the no would bring one in. Only spelling counts, so "the guarantee", "admit/deny" and "nut-free of" do, and "denied" and "committed to" don't.
- In a "where" question, an "in" or "on" straight after a form of "check", "sign", "send", "turn", "pay", "bring" or "try" stays beside its verb, and the place comes after the words that follow: "You checked in your bags at the airport." Like any place, it still comes before a closing "yesterday" or an inner clause. Where the question asks about an earlier verb, the place stays with that one: "You went to the airport to check in your bags."
- Where a form of "be" is the main verb, a closing "on" isn't said twice, whatever the question word, and even if the answer brings its own: "Your appointment is on Friday." It stays before any other answer ("The show is on at 5pm."), and where it's another verb's ("It is switched on on Friday.").
- A counted noun agrees with its number ("one room"), and isn't repeated if the answer has it. An answer that counts something else falls back.
- "Old", "late", "tall" and the like follow an answer that ends in one of their units: "six months old". With another unit, as in "9pm" for "how late", the answer falls back.
- An answer's closing full stop is dropped, unless it's an abbreviation's, as in "5 p.m.".

### Where the caller gives options
- An answer picks an option if it has the same words, ignoring case, spacing, a leading "a", "an" or "the", and a closing full stop, "please", "thanks" or "thank you". Failing that, it picks several if it is different options joined by commas or "and". Any other answer falls back, except as below.
- An answer that lacks its option's leading "a", in either case, falls back if another option differs from that one only in its first word. That holds whether or not the question lists them, and for each of several picks.
- A sentence drops the courtesy and the stop, unless they're the option's own, as in "a note of thanks" or "5 p.m.".
- A question lists its options if they stand in it in a row, in order, as whole words in any case, with only commas, "or" and articles between them. If they do so twice, it falls back. "Tea-cake", "1,500" and "9:30" are one word each.
- Where a yes-or-no question lists them, the answer takes the list's place. It's worded as a yes to that shorter question would be, and falls back if that would.
  - The answer's own article replaces the question's. Without one, it takes that of the first option it names, or else shares one that stands before the list. For a later option, a shared "a" or "an" is "an" before a vowel letter, and "a" otherwise.
  - The answer's words never change, so "does" or "did" stays where its verb would have to, and its "any" stays too. It falls back if they'd change in another way, or be parted.
  - A single pick of "one", in any case, or "1" depends on the question's words after the list, up to the first small word. As in any pick, a leading article is ignored.
    - If none of them looks plural, nothing changes. Otherwise the first becomes singular, as it would after "how many", if it's the only one that looks plural, the list comes straight after a known verb, a preposition or a personal pronoun, the list isn't in the subject, and the subject isn't "there". Failing that, the answer falls back.
    - A small word is a preposition, a determiner, a conjunction, a pronoun, a question word, a comma, or an adverb such as "usually" that doesn't begin a phrase like "fully furnished". "Have" and "is" aren't small words.
    - A word looks plural by its spelling, but "was", "upstairs", "perhaps" and the like don't. A plural that "how many" would leave as one falls back: "years'", "sons-in-law" or "beds/cots".
    - Before the list, a form of "be" is a known verb, and "up", "down", "off" and "out" are prepositions. "US" and "IT" in capitals aren't pronouns.
    - An inner clause's "there" counts as the subject too, so "Do you think there are one or two drivers?" falls back. Its other subjects don't count.
  - An answer falls back if it has a pronoun or possessive for me or the asker. The "I" of "type I" isn't one, and nor is "US", unless the question spells it "us".
  - A pick, "both" or "all" falls back if an "or" stands next to the list, or "either" before it. By rule 9, "You would like tea or both." doesn't say what I chose.
  - They also fall back if a comma stands straight before or after the list, articles aside, since the question may list more than its options. The comma of a closing "please" doesn't count.
  - "Both", to exactly two options, or "all", is a confirmation, with "and" for the list's "or". A no, "neither" or "none" gives what a no gives without options. These words allow what a yes or a no does: any case, a courtesy and closing marks. A yes falls back.
  - An option comes before "both" or "all", so "both" picks the last of "tea, coffee or both". A yes or a no picks nothing, but the letter "Y" or "N" does, as in "row M or N", unless the options have both a yes and a no.
  - Where the list is in the subject, only a single pick gives a sentence.
- Where the list closes a question that begins with a question word, or with a preposition and one, after a comma, a colon or a question mark, it's left out. A picking answer is restated as it is without options for what remains, with a full stop if the whole question had a question mark. A list elsewhere in such a question falls back.
  - In the first person, it falls back if it has a pronoun or possessive for me or the asker, as it would in a yes-or-no question's list. The other persons quote it.
- Where the question doesn't list them, a picking answer is restated as it is without options.
  - In the first person, it falls back if it has such a word, unless its only ones are "I", "me", "my", "mine" or "myself". "US" is one only if its option is spelled "us".
- With fewer than two options, a blank one, or two that one answer would match, every answer falls back. A skip is still a skip, and a question is negative even if its negation is in an option.
