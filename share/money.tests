test "an amount is read as people write it" {
  expect Amount.read("12500")?.cents == 1_250_000
  expect Amount.read(" 12,500.5 ")?.cents == 1_250_050
  expect Amount.read("0.05")?.cents == 5
  expect Amount.read("10,000,000,000")?.cents == max_cents
}

test "an amount that could be misread is refused" {
  expect Amount.read(each("12,50", "12.500", "1.234,50", "1234,567", ",500", "1.2.3")) is none
  expect Amount.read(each("", "0", "0.00", "-5", "1e3", "ten", "10,000,000,000.01")) is none
  expect Amount.read("9".repeat(each(18, 19, 40))) is none
}

test "an amount reads back as it's written" (amount: Amount) {
  expect Amount.read("{amount}") == amount
}
