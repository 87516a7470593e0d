test kind_of {
  ""                  => :blank
  " \t\"\"\t\" \""    => :blank
  "# a"               => :comment
  "\"#a\"\tb"         => :comment
  "#REF!\tx\t0"       => :comment
  "#REF!\tx\t0\troot" => :numberless_word
  "1-2\txy"           => :skipped
  "\"2.10\""          => :skipped
  "1\tx\t0\troot"     => :word
  "2.0\tx\t0\troot"   => :word
  "\tx"               => :word
  "\" #a\""           => :word
}
