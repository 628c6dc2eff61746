# fullsentence
This package combines a simple English question and its short answer into a statement, so that a form or a voice assistant can confirm what it heard. Where it isn't sure of the statement, it *falls back* to the question followed by its answer. It's pure code, and uses no files, network or clock.

It has no dictionary, and some of its sentences come out wrong. So read [its limits](#limits), and try your form's questions before you rely on it.

## Getting started
Add it with `stet add PATH/TO/THIS/FOLDER local/fullsentence`, and then call it like this:

    import local/fullsentence { restate, restate_choice }

    fn main() {
      Console.print(restate("how many rooms do you need", "three").text)
      Console.print(restate("how many rooms do you need", "three", is_finished: true).text)
      Console.print(restate("Did you bring your passport?", "no", :first).text)
      Console.print(restate("Where do you live?", "Lima", :third(:she)).text)

      question = "Would you like green tea or coffee?"
      Console.print(restate_choice(question, ["green tea", "coffee"], "coffee, please").text)
    }

That prints:

    you need three rooms
    You need three rooms.
    I did not bring my passport.
    She lives in Lima.
    You would like coffee.

For a longer example, demo/main.stet reads back a whole booking form.

## A question and its answer
`restate(question, answer, person, is_finished)` returns a `Sentence`, which has a `text` and a `kind`. It reads yes-or-no questions, and those that begin with what, which, who, where, when, why, how, how many, how much, how long, how often, or how with an adjective.

| Kind | When | Question | Answer | Text |
|-|-|-|-|-|
| `:statement` | The answer has a place in it | When do you arrive? | May 5 | You arrive on May 5. |
| `:confirmation` | The answer is yes | Do you have any pets? | yes | You have some pets. |
| `:denial` | The answer is no | Have you ever smoked? | no | You have never smoked. |
| `:fallback` | The question is negative, or the pair isn't recognized or would be unclear | Don't you smoke? | no | Don't you smoke? no |
| `:skipped` | The answer is `none` or blank | Do you smoke? | | Do you smoke? |

A yes is "yes", "yeah", "yep", "yup" or "y", and a no is "no", "nope", "nah" or "n". The word may be in any case, and be followed by "please", "thanks" or "thank you" and by full stops or exclamation marks. Nothing longer counts as one, so "no idea" and "yes, on Sundays" fall back.

The person is `:first`, `:second` (the default), or `:third` with `:they`, `:he` or `:she`. In a question, "you" is whoever answers, and "I" or "we" is whoever asks. The first person swaps them, so "Can we call you?" gives "You can call me." The third person changes only "you". An answer keeps its own words, so outside the first person one that speaks of either party is put in quotation marks: `Your contact is "my sister".`

## A choice
`restate_choice(question, options, answer, person, is_finished)` also takes the question's options, in order. An answer picks one by its words, whatever its case, spacing or leading article, and with or without a closing full stop, "please", "thanks" or "thank you". It may pick several, joined by commas or "and". An answer that wasn't offered falls back.

| Question | Options | Answer | Kind | Text |
|-|-|-|-|-|
| Do you want a window or aisle seat? | window, aisle | aisle | `:statement` | You want an aisle seat. |
| Do you need one or two beds? | one, two | one | `:statement` | You need one bed. |
| Did you drive or fly? | drive, fly | fly | `:statement` | You did fly. |
| Would you like tea or coffee? | tea, coffee | both | `:confirmation` | You would like tea and coffee. |
| Would you like tea or coffee? | tea, coffee | neither | `:denial` | You would not like tea or coffee. |
| Would you like tea or coffee? | tea, coffee | yes | `:fallback` | Would you like tea or coffee? yes |
| When will you arrive, Friday or Saturday? | Friday, Saturday | Friday | `:statement` | You will arrive on Friday. |
| When will you arrive? | Friday, Saturday | Sunday | `:fallback` | When will you arrive? Sunday |

Give the options as the question spells them, with only commas, "or" and articles left between them. "Will you pay by cash or by card?" lists "by cash" and "by card", but not "cash" and "card". An article before the list is shared, unless it's a part of the first option, so give "a coffee" and "water" for "a coffee or water". If the question doesn't list its options, write them in the words of whoever answers, as in "my sister". NOTES.md has the finer rules.

## A finished sentence
A plain statement gets a capital if its question had one, and a full stop if its question had a question mark. For a screen or an email, pass `is_finished: true` to either call, in any person. A statement, a confirmation or a denial then gets both, even if its question had neither. Nothing is added to a fallback or a skipped question.

| Question | Answer | Plain | Finished |
|-|-|-|-|
| do you smoke | no | you do not smoke | You do not smoke. |
| how was your stay | great! | your stay was great! | Your stay was great! |
| who is your contact | my sister | your contact is "my sister" | Your contact is "my sister". |
| is eBay your employer | yes | eBay is your employer | eBay is your employer. |
| how many people are staying | two | two people are staying | two people are staying. |

The stop comes after a closing quotation mark, and isn't added after a full stop or an exclamation mark, even one just inside that quotation mark. Only the letters a to z become capitals, and a first word with one of A to Z inside it is left alone. **An answer that begins the sentence gets no capital,** finished or not, since it may be an address, a name or a code whose case matters.

## Limits
The package works from some 200 verbs and a few short word lists. Where it sees two readings it falls back, but **a wrong sentence is marked just as a right one is.** In the examples below, options are in square brackets.

### Sentences that read as a different fact
These do the most harm, since they look right. The examples are in the first person unless they give another. The sections on "any", on a no and on choices have some more.

| What goes wrong | Question | Answer | Text |
|-|-|-|-|
| A preposition is parted from its answer. | Where did you travel from this morning? | Boston | I traveled to Boston from this morning. |
| The answer is said of the wrong verb. | When did you report that the car was stolen? | Monday | I reported that the car was stolen on Monday. |
| A time or an amount becomes a different one. | When did you take your last dose? | 1930 | I took my last dose in 1930. |
| A no becomes half a yes. | Do you skip your pills sometimes? | no | I do not skip my pills sometimes. |
| A no repeats what the question took for granted. | Did you know you were speeding? | no | I did not know I was speeding. |
| A name is taken for a verb or an adjective. | Who has Ahmed paid? | Bob | Bob has Ahmed paid. |
| The guess at where the subject ends is wrong. | Is the meal gluten free? | yes | The meal gluten is free. |
| A change of person spoils another word. | do you pay us taxes | yes | I pay you taxes |
| "We" is taken for the asker alone. | Can we meet on Friday? | yes | You can meet on Friday. |
| "Your" becomes a word that fits someone else. | Did he hit your child? (as "he") | yes | He hit his child. |
| A voice command or an unlisted refusal is taken as an answer. | What is your name? | stop | My name is stop. |
| A pick takes the words around its list. | Do you want to hold or leave a message? [hold; leave] | hold | I want to hold a message. |
| A decimal comma joins two picks. | Is the dose 1, 2 or 5 mg? [1; 2; 5] | 2,5 | The dose is 2,5 mg. |
| A code or an address in the question gets a capital. | is x7kq your code (finished) | yes | X7kq is my code. |

### Sentences that come out garbled
Even an everyday question can come out garbled, or with an odd preposition. These examples are in the first person too.

| What goes wrong | Question | Answer | Text |
|-|-|-|-|
| The answer is put in the wrong place. | How much is your house worth? | $300,000 | My house worth is $300,000. |
| A word that the answer needs is lost. | How long ago did you quit? | about 2 years | I quit about 2 years. |
| The second half of a noun is taken for the verb. | Who did your tax return? | Ann | My tax returned Ann. |
| "Still" or "yet" is changed where it means something else. | Is this the worst pain yet? | yes | This is the worst pain already. |
| Only seven verbs are known to keep their "in" or "on" after "where". | Where did you log in your hours? | the office | I logged at the office in my hours. |
| A change of person gives the wrong pronoun. | Did we treat you last year? | yes | You did treat I last year. |
| A change of person alters a name. | Do you attend Our Lady of Lourdes? | yes | I attend your Lady of Lourdes. |
| A second verb isn't made to agree. | Do you confirm that you were born here and live here? (as "she") | yes | She does confirm that she was born here and live here. |

### Reading a question
- A word in "-ing" may be a verb or a part of the subject. "Is your central heating on?" with "no" gives "Your central is not heating on." "Is this meeting your needs?", "Is the person driving the car insured by us?" and "What is the owner of the car reading?" go wrong too, since each has the shape of a question that's read rightly, such as "Is this building your home?". Other questions fall back although you can see what they mean, such as "What is your meter reading?", which has the same shape as "What is your child reading?".
- A negation is a word with "n't" in it, or one of 36 listed words, such as "never", "hardly" and "didnt". No other word makes a question negative, not even "without", "seldom" or "non-". So "Do you rarely smoke?" with "no" gives "You do not rarely smoke."
- Without options, a question with "or" isn't taken as a choice, so "Are you married or single?" with "yes" gives "You are married or single."
- A second question isn't noticed if nothing sets it apart, as in "do you smoke how many a day".

### Reading an answer
An answer is read by short word lists too, and you can't try those beforehand. "Tea sounds good" isn't known to be a sentence, and "james" without its capital is taken for a plural.

### "Any" and "some"
A yes turns "any" into "some", and a no turns "some" into "any". The same goes for "anyone", "anybody", "anything" and "anywhere". There are three exceptions:
- **"Any" may mean "whichever",** and then a no only rules out some. So a no falls back, and so does a yes that would change the word. Those words and "anytime" are taken that way in two places:
  - One is anywhere after "can", "could", "may", "able", "willing", "happy", "available" or a form of "accept", as in "Can you work any shift?".
  - The other is at the start of the subject of a question that ends in "OK", "okay", "fine" or "acceptable", as in "Is any time OK?".
- **The terms of a promise or an acknowledgement aren't reworded,** so a yes to "Do you agree to pay for any damage?" falls back.
- **"Any" means "every" in a declaration,** which is whatever follows "free from", "free of", "deny", "release", "guarantee", "pledge", "swear" or "commit to". A yes falls back if it would change such a word there. After "free from" or "free of", a no falls back too if such a word follows, or if the no would bring one in.

Only those spellings count, and they count as nouns too, so a yes to "Does the guarantee cover any repairs?" falls back. Elsewhere "any" may still be misread. A yes to "Do you take any card?" gives "You take some card.", and one to "Have you denied any wrongdoing?" gives "You have denied some wrongdoing." "Clear of any infection" and "free and clear of any debts" go wrong too.

### A no about "a parent" or "one of"
A no to "Has one of your parents had cancer?" is about them both. So a no falls back where the subject begins with "a", "an" or a number, in words or digits, and so do "neither" and "none" to a listed choice. The exception is "a" or "an" in a question that ends in "needed" or "required", which gives "An interpreter is not needed."

That gives up some right sentences, as for "Is a deposit required today?", and misses other subjects. "Has more than one driver had an accident?" with "no" gives "More than one driver has not had an accident.", and "half of your staff" goes wrong too.

### Who's who
- In the third person, a question falls back if it has both "you" and one of that person's own words: "he" or "his", "she" or "her", "they" or "their". So "Do you know his name?" falls back as "he". "Your", "him" and "them" don't count, so "Do you know him?" as "he" gives "He knows him."
- In the first person, a question that has "US" and no lower-case letter falls back, unless "THE" or "A" comes straight before each "US". "DO YOU WANT US TO CALL?" is one.
- A pick keeps its words, so in the first person the asker's "our driver" would become the answerer's. There a pick falls back if it has a pronoun or possessive for either party. The other persons quote such a pick, or fall back in a yes-or-no question.
- Where the question doesn't list its options, "I", "me", "my", "mine" and "myself" are taken for the answerer's. So in the first person, "Where should I send it?" with the asker's "my office" gives "You should send it to my office." Such an option's "US" is the country unless the option spells it "us".

### Choices
The limits above hold for a choice too. These are about which option is meant:
- "The first one" isn't understood, and nor is any other word for an option. They fall back.
- An option's leading "a" may be a letter, so an answer that lacks it falls back if another option differs only in its first word, as "negative" does for "A negative" and "O negative". So does "coffee" for "a coffee" and "iced coffee". Where they differ in more, it's still taken for an article, so "negative" for "A negative or O rhesus negative" gives "A negative".
- A yes-or-no question may list more than its options, as when a dish has run out. So a pick, "both" or "all" falls back if a comma stands straight before or after the list, articles aside, unless it's the comma of a closing "please". That gives up "Do you want tea or coffee, sir?". It misses a dish that no comma or "or" next to the list sets apart, so "beef, grilled chicken or fish" [chicken; fish] gives "You want beef, grilled fish." A no, "neither" or "none" is still said of all that the question lists.

These are about articles:
- A shared article goes to every option, so "Do you live in the UK or France?" [UK; France] gives "You live in the France."
- "A" or "an" goes by spelling, so "a day or hour" with "hour" gives "a hour".
- An answer's article only replaces one that's next to the list, so "Do you want a large tea or coffee?" with "a coffee" gives "You want a large a coffee."

These are about singulars and plurals:
- A verb isn't made to agree with a pick, so "Is there a lift or stairs?" with "stairs" gives "There is stairs." Nor is a later verb, so "one or two bags that need checking" gives "one bag that need checking".
- A pick of "one" or "1" makes a noun singular only in the plainest case. The noun has to come straight after the list, and be the only plural before the next small word, such as "of" or "the". The list has to come straight after a known verb, a preposition or a personal pronoun, and not be in the subject, and the subject can't be "there". Otherwise a plural among those words makes the answer fall back, as in "one or two double rooms", "type 1 or 2 diabetes" and "Are there one or two drivers?".
- A plural is known by its spelling. So "one or two kiwis" gives "one kiwis", "1 or 2 Mbps" gives "1 Mbp", and "Do you think 1 or 2 works best?" gives "You think 1 work best."

## What's proved
These hold of `restate` for every question, answer and person, finished or not:
- The call ends, and doesn't panic. That doesn't cover running out of memory, or say how long it takes.
- A result is `:skipped` exactly when the answer is missing or blank, and its text is then just the question. So a skip is never a denial.
- A `:denial` comes only from a no, and a `:confirmation` only from a yes. Such an answer is never put into a `:statement`.
- A `:denial` has exactly one negation, and a `:confirmation` has none.
- A question that has a negation never becomes a statement, a confirmation or a denial.
- A `:statement` contains the answer byte for byte, less the space around it and at most one closing full stop.
- A `:fallback` is the question, a space and the answer, each without the space around it. If the question is blank, it's just the answer.

These hold of `restate_choice`, for any options too:
- The call ends and doesn't panic. The rules above on skips, the number of negations, negative questions and a fallback's text hold too.
- A `:denial` comes only from a no, or from "neither" or "none" where the options were found listed once in the question. Finding the list is only tested.
- A `:confirmation` comes only from a yes, "both" or "all". Like a yes or a no, "both", "all", "neither" and "none" may be in any case, and have a "please" or the like after them.
- A `:statement` comes only from an answer that was matched to the options, and contains the part of it that was matched, byte for byte. The matching is only tested, and so is that it leaves off no more than a closing "please", "thanks" or "thank you" and a full stop. It isn't proved that the statement names no other option.
- With fewer than two options, or a blank one, every answer falls back or is skipped.

These hold of a finished sentence, from either call:
- It has the plain one's kind and text, apart from at most a capital for its first letter and one more full stop at its end.
- A statement, a confirmation or a denial ends in a full stop or an exclamation mark, which may be just inside a closing quotation mark.

terms.stet defines a yes, a no and a negation for these claims, as this page does and apart from the code.

The proofs stop short of the grammar, so **a sentence can keep every rule above and still not mean what was answered,** as [the limits](#limits) show. The proofs don't say that the negation or the answer is in the right place, or that any pair becomes a statement at all. They don't count the negations of a `:statement`, or say that the question's other words are kept.

The build checks that no past or third-person form in the verb list is a negation. No rule is left to a check on the result at run time.

## What's only tested
Word order, tense and person are tested on questions that are made from known parts, with 13 subjects, 24 tenses and modals and all five persons, for yes and no and for each question word. "How" with an adjective is tried with each kind of measure, but mostly on chosen sentences. The forms of every listed verb are compared with a list that's spelled out by hand. Prepositions, which questions are recognized, and which would hide who's who are tried on chosen sentences.

The tests also check:
- That an answer such as "skip", "skip this question", "not sure" or "nope, coffee" isn't put into a `:statement`, and that a `:statement` has no negation but its answer's.
- That "any" and "some" aren't swapped in a promise, such as "Do you agree to pay for any damage?", for a list of ways to ask for one.
- That a yes or a no says no more and no less where "any" is taken as "whichever", for each of the words above and on random questions.
- That a yes or a no keeps the terms of a declaration or falls back, for each of the spellings above and on random questions.
- That a no falls back where the subject begins with "a", "an" or a number, on made and random questions.
- That only an answer that was offered picks an option, against a slow model, for every answer of up to five words from a small vocabulary.
- That an answer which lacks its option's "a" falls back where it fits another option too, on random options.
- That the statement of a listed choice has just the options that were named, and is worded as a yes would be, on random lists and answers. Articles, verbs, pronouns, lists in a subject, closing lists and options that can't be told apart are tried on chosen sentences.
- That a pick, "both" or "all" falls back where a comma or an "or" joins more to the list, on random lists.
- That in the first person a pick from a closing list, or from options that aren't listed, falls back where it could be taken for the other party's, on random options.
- That a pick of one gets a singular noun or falls back, and has no plural straight after it, on made and random questions with a list of nouns that's spelled out by hand.
- That a finished sentence gets its capital where it should and no second stop, and that a plain one follows its question, on chosen sentences. Finished ones are also tried against a slow model, on random questions and choices.
- That very long questions of several shapes are answered in good time.
- That a separate program can add the package as shown above, build the example and print those five lines, and that the tests of both calls pass in that program too. `stet test --scripts` runs that, and plain `stet test` doesn't.
