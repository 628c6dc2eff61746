test reply_of {
  ""                => :skipped
  " \t\n\u{a0}"     => :skipped
  "yes"             => :yes
  " Yeah! "         => :yes
  "Yes, please."    => :yes
  "NO"              => :no
  "no thank you"    => :no
  "no idea"         => :other
  "no one"          => :other
  "yes, on Sundays" => :other
  "yes no"          => :other
  "no?"             => :other
  "n/a"             => :other
  "Norway"          => :other
  "0"               => :other
  "."               => :other
}

test wording {
  " three "   => "three"
  "Three."    => "Three"
  "Acme Inc." => "Acme Inc."
  "5 p.m."    => "5 p.m."
  "Yahoo!"    => "Yahoo!"
  "well..."   => "well..."
}
