const prices = Prices { cents: [200, 300, 25, 10_000, 10_001, 24, 100, 100, 100] }

test "each kind of formula charges what it says" {
  expect Formula.steady(149).price(prices) == 149
  expect Formula.bot(127, :one(:blotto)).price(prices) == 381
  expect Formula.bot(97, :cheaper(:blotto, :acme)).price(prices) == 194
  expect Formula.bot(97, :dearer(:acme, :blotto)).price(prices) == 291
}

test "a tripwire trips only past its threshold" {
  expect Watch.spike(:acme, :doodle, 10_000).copied(prices) == :acme
  expect Watch.spike(:acme, :etch, 10_000).copied(prices) == :etch
  expect Watch.crash(:acme, :cedar, 25).copied(prices) == :acme
  expect Watch.crash(:acme, :folio, 25).copied(prices) == :folio
}

test "a formula is put in words" {
  expect Formula.steady(149).in_words() == "always $1.49"
  expect Formula.bot(127, :one(:inky)).in_words() == "127% of Inky"
  expect Formula.bot(97, :cheaper(:acme, :hexa)).in_words() == "97% of the cheaper of Acme and Hexa"
  expect Formula.bot(97, :dearer(:acme, :hexa)).in_words() == "97% of the dearer of Acme and Hexa"
  expect Formula.bot(99, :spike(:acme, :etch, 100_000)).in_words()
    == "99% of Acme, or of Etch while that's over $1,000"
  expect Formula.bot(99, :crash(:acme, :etch, 25)).in_words()
    == "99% of Acme, or of Etch while that's under 25¢"
}
