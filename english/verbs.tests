import ../tests/tense { conjugations }

fn finite_forms(base: Str) -> Text? {
  verb = try find(base, :base)
  "{verb.third_singular()} {verb.past}"
}

test finite_forms {
  "need"   => "needs needed"
  "live"   => "lives lived"
  "agree"  => "agrees agreed"
  "study"  => "studies studied"
  "stay"   => "stays stayed"
  "stop"   => "stops stopped"
  "watch"  => "watches watched"
  "fix"    => "fixes fixed"
  "miss"   => "misses missed"
  "go"     => "goes went"
  "do"     => "does did"
  "have"   => "has had"
  "fly"    => "flies flew"
  "pay"    => "pays paid"
  "juggle" => none
  "needs"  => none
}

fn base_of(word: Str, form: Form) -> Text? { find(word, form)?.base }

test base_of {
  "went", :past            => "go"
  "went", :participle      => none
  "gone", :participle      => "go"
  "gotten", :participle    => "get"
  "put", :participle       => "put"
  "traveled", :past        => "travel"
  "travelled", :past       => "travel"
  "sitting", :gerund       => "sit"
  "leaving", :gerund       => "leave"
  "seeing", :gerund        => "see"
  "flies", :third_singular => "fly"
}

test "no verb is listed twice, or hidden by another's spelling" {
  var seen = Set<Text>()
  for list in [without_object, with_optional_object, with_object, with_two_objects] {
    for entry in list.words() {
      (base, _) = entry.cut('/')
      expect not seen.has(base)
      seen.add(base)
      verb = find(base, :base) else panic("{base} is missing")
      expect verb.base == base and find(verb.past, :past) == verb
    }
  }
}

// So a verb can't be added without its forms being spelled out for the tests.
test "the list has just the verbs and forms that the tests spell out" {
  bases = entries.keys().filter(word => has_form(word, :base))
  expect bases.sorted() == conjugations.map(forms => forms[0])
  for forms in conjugations {
    expect base_of(forms[1], :third_singular) == forms[0]
    expect base_of(forms[2], :past) == forms[0]
    expect base_of(forms[forms.size - 1], :participle) == forms[0]
  }
}
