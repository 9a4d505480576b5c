test "half a cent rounds up, and anything less rounds down" {
  expect percent_of(150, 101) == 152
  expect percent_of(149, 101) == 150
  expect percent_of(97, 250) == 243
  expect percent_of(97, 17) == 16
}

test "a price stays between a cent and the forms' limit" {
  expect percent_of(50, 1) == 1
  expect percent_of(200, highest_price - 1) == highest_price
}

test "prices are written with commas and both digits of their cents" {
  expect dollars(5) == "$0.05"
  expect dollars(2_369_865_593) == "$23,698,655.93"
  expect briefly(25) == "25¢"
  expect briefly(100_000) == "$1,000"
  expect briefly(150) == "$1.50"
}

test "a written price reads back" (price: Cents) {
  expect read_price(dollars(price)) == price
  expect read_price(briefly(price)) == price
}

test "a price can be typed loosely" {
  expect read_price(" 2.5 ") == 250
  expect read_price(".05") == 5
  expect read_price("7.") == 700
  expect read_price("1000000") == million_dollars
}

test "what isn't a price in whole cents is refused" {
  expect read_price(each("", ".", "$", "0", "0¢", "-1", "1.005", "1.-5", "1,50", "two")) is none
  expect read_price(each("1000000000", "9223372036854775807", "99999999999999999999")) is none
}
