import ./helpers { list_of, persons, said }

fn yes(question: Str) -> Text? { said(question, "yes") }
fn no(question: Str) -> Text? { said(question, "no") }

test yes {
  "Do you have any allergies?"           => "You have some allergies."
  "Is there anything else?"              => "There is something else."
  "Have you ever been to Peru?"          => "You have been to Peru."
  "Have you paid yet?"                   => "You have paid already."
  "Do you smoke at all?"                 => "You smoke."
  "Does anyone in your household smoke?" => "Someone in your household smokes."
  "Is everyone ready?"                   => "Everyone is ready."
  "Did you leave without any bags?"      => "You left without any bags."
  "Will you call if anything changes?"   => "You will call if anything changes."
  "Can you come on any date?"            => none
  "Are you free at any time?"            => none
  "Do you smoke anymore?"                => none
}

test no {
  "Do you have any allergies?"           => "You do not have any allergies."
  "Would you like some tea?"             => "You would not like any tea."
  "Have you ever been to Peru?"          => "You have never been to Peru."
  "Did you ever smoke?"                  => "You never smoked."
  "Did you ever juggle?"                 => "You never did juggle."
  "Have you paid yet?"                   => "You have not paid yet."
  "Does anyone in your household smoke?" => "No one in your household smokes."
  "Has anyone ever helped you?"          => "No one has ever helped you."
  "Do any guests need something?"        => "No guests need anything."
  "Is everyone ready?"                   => none
  "Are all the rooms clean?"             => none
  "Must anyone leave?"                   => none
  "Do you still live there?"             => "You no longer live there."
  "Do you sometimes smoke?"              => none
}

test "each indefinite word has its form for a yes and for a no" {
  (any_form, some_form, no_form) = each(
    ("any guest", "some guest", "no guest"),
    ("anyone", "someone", "no one"),
    ("anybody", "somebody", "nobody"),
    ("anything", "something", "nothing"),
    ("anywhere", "somewhere", "nowhere"),
  )
  asked = each(any_form, some_form)
  expect yes("did you find {asked}") == "you found {some_form}"
  expect no("did you find {asked}") == "you did not find {any_form}"
  expect yes("was {asked} ready") == "{some_form} was ready"
  expect no("was {asked} ready") == "{no_form} was ready"
}

test "an answer falls back where its statement would say something else" {
  expect no("Is {each("everyone", "everybody", "everything", "every room")} ready?") is none
  expect no("Do you {each("sometimes", "occasionally")} smoke?") is none
  expect no(each("Must anyone come?", "Might anyone come?", "Might you ever come?")) is none
  expect yes("Is either room ready?") is none
}

test "a yes to paying for any damage isn't a yes to paying for some" {
  expect yes("Do you agree to pay for any damage?") is none
  expect yes("Do you understand that any false statement is a crime?") is none
  expect no("Do you understand that some fees apply?")
    == "You do not understand that some fees apply."
}

test "the terms that someone agrees to, or knows of, are never reworded" {
  lead = each(
    "do you agree to pay for",
    "have you agreed to pay for",
    "do you consent to",
    "do you promise to report",
    "do you authorize us to charge for",
    "do you accept responsibility for",
    "are you responsible for",
    "are you liable for",
    "are you willing to pay for",
    "do you understand that we charge for",
    "do you understand we will charge for",
    "do you confirm that you will report",
    "are you aware that we charge for",
    "do you know that we charge for",
  )
  may_be_whichever = lead is "do you accept responsibility for" | "are you willing to pay for"
  for (any_form, some_form) in [("any damage", "some damage"), ("anything", "something")] {
    for person in persons {
      for answer in ["yes", "no"] {
        plain = said("{lead} damage", answer, person) else panic("the plain question is read")
        with_some = said("{lead} {some_form}", answer, person)
        expect with_some == plain.replace("damage", some_form)
        with_any = said("{lead} {any_form}", answer, person)
        is_told = answer == "no" and not may_be_whichever
        expect with_any == if is_told { some(plain.replace("damage", any_form)) } else { none }
      }
    }
  }
}

test "\"any\" becomes \"some\" where it asks whether there's some, and not where it says how much" {
  for lead in list_of("""
    are you aware of|do you know|did you understand|do you agree with|do you want to add
    |do you think that we made|do you have
    """) {
    expect yes("{lead} any changes")?.ends_with("some changes") == true
  }

  expect yes("did you accept any changes") is none
  expect yes("Do you know anyone that has it?") == "You know someone that has it."
  expect yes("Did you declare any goods you have?") == "You declared some goods you have."
  expect yes("Do you need any more?") == "You need some more."
  expect yes("Are there any more?") == "There are some more."
  for question in list_of("""
    Are you any taller?|Is it any different?|Is it any use?|Do you feel any different?
    |Do you smoke any more?|Do you work there any more?
    """) {
    expect yes(question) is none
  }
}
