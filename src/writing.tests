test quoted {
  `a "b"`       => `"a \"b\""`
  `'{a}\'`      => `"'\{a}\\'"`
  "a\n\tb"      => `"a\n\u{9}b"`
  "'ö\u{202e}'" => `"'\u{f6}\u{202e}'"`
  "a     b"     => `"a \x20 \x20 b"`
}
