import ./helpers { said }

fn yes(question: Str) -> Text? { said(question, "yes") }
fn no(question: Str) -> Text? { said(question, "no") }

test yes {
  "Do you have any allergies?"           => "You have some allergies."
  "Is there anything else?"              => "There is something else."
  "Have you ever been to Peru?"          => "You have been to Peru."
  "Have you paid yet?"                   => "You have paid already."
  "Do you smoke at all?"                 => "You smoke."
  "Does anyone in your household smoke?" => "Someone in your household smokes."
  "Is everyone ready?"                   => "Everyone is ready."
  "Did you leave without any bags?"      => "You left without any bags."
  "Will you call if anything changes?"   => "You will call if anything changes."
  "Can you come on any date?"            => none
  "Are you free at any time?"            => none
  "Do you smoke anymore?"                => none
}

test no {
  "Do you have any allergies?"           => "You do not have any allergies."
  "Would you like some tea?"             => "You would not like any tea."
  "Have you ever been to Peru?"          => "You have never been to Peru."
  "Did you ever smoke?"                  => "You never smoked."
  "Did you ever juggle?"                 => "You never did juggle."
  "Have you paid yet?"                   => "You have not paid yet."
  "Does anyone in your household smoke?" => "No one in your household smokes."
  "Has anyone ever helped you?"          => "No one has ever helped you."
  "Do any guests need something?"        => "No guests need anything."
  "Is everyone ready?"                   => none
  "Are all the rooms clean?"             => none
  "Must anyone leave?"                   => none
  "Do you still live there?"             => "You no longer live there."
  "Do you sometimes smoke?"              => none
}

test "each indefinite word has its form for a yes and for a no" {
  (any_form, some_form, no_form) = each(
    ("any guest", "some guest", "no guest"),
    ("anyone", "someone", "no one"),
    ("anybody", "somebody", "nobody"),
    ("anything", "something", "nothing"),
    ("anywhere", "somewhere", "nowhere"),
  )
  asked = each(any_form, some_form)
  expect yes("did you find {asked}") == "you found {some_form}"
  expect no("did you find {asked}") == "you did not find {any_form}"
  expect yes("was {asked} ready") == "{some_form} was ready"
  expect no("was {asked} ready") == "{no_form} was ready"
}

test "an answer falls back where its statement would say something else" {
  expect no("Is {each("everyone", "everybody", "everything", "every room")} ready?") is none
  expect no("Do you {each("sometimes", "occasionally")} smoke?") is none
  expect no(each("Must anyone come?", "Might anyone come?", "Might you ever come?")) is none
  expect yes("Is either room ready?") is none
}

test "a yes to paying for any damage isn't a yes to paying for some" {
  expect yes("Do you agree to pay for any damage?") is none
  expect yes("Do you understand that any false statement is a crime?") is none
  expect no("Do you understand that some fees apply?")
    == "You do not understand that some fees apply."
}
