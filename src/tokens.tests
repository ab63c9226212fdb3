test "each kind of token is read, and comments aren't" {
  tokens = Tokens.of("\u{feff}rule first-2: # why\n 48h, \"say \"\"é\"\" # now\"")
  expect tokens.all.map(token => token.content) == [
    :word("rule"),
    :word("first-2"),
    :mark(":"),
    :number(48),
    :word("h"),
    :mark(","),
    :quoted("say \"é\" # now"),
  ]
}

test "what was read is quoted back on one line" {
  var tokens = Tokens.of("3   Reports # soon\n in 7d then")
  expect tokens.eat_number() == 3 and tokens.eat("reports") and not tokens.eat("i")
  while not tokens.is_next("then") { tokens.skip() }
  expect tokens.text_since(0) == "3 Reports in 7d"
}

test "a bad token is reported where it starts" {
  expect Tokens.of("a\n  \"b\nc\"") fails scan.ParseError { line: 2, column: 3, .. }
  expect Tokens.of("1.5d") fails scan.ParseError { line: 1, column: 2, .. }
  expect Tokens.of("a 99999999999999999999") fails scan.ParseError { line: 1, column: 3, .. }
}
