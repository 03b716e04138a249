test of_text {
  ""                           => []
  "a\nb\r\né\rd"               => ["a", "b", "é", "d"]
  "a\r"                        => ["a"]
  "a\r\n"                      => ["a"]
  "a\n\r"                      => ["a", ""]
  "\r\r\n\n"                   => ["", "", ""]
  "\u{feff}\u{feff}a"          => ["\u{feff}a"]
  "a\u{b}\u{c}\u{85}\u{2028}b" => ["a\u{b}\u{c}\u{85}\u{2028}b"]
}
