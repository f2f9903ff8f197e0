test is_cut_short {
  "999999", Picture.of("9999")         => true
  "999999", Picture.of("999>")         => true
  "999999", Picture.of(" 999\n9")      => true
  "999999", Picture.of("999999")       => false
  "999999", Picture.of("9999\\\n\n99") => false
  "999999", Picture.of("99...99")      => false
  "999999", Picture.of("9.99e+5")      => false
  "999999", Picture.of("1e+6")         => false
  "999999", Picture.of("too long")     => false
  "999999", Picture.of("")             => false
}
