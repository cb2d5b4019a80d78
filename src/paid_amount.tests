fn cents_in(text: Str) -> Int? { PaidAmount.read(text)?.receipt.units }

test "an amount has no decimal places, or one or two" {
  expect cents_in("8") == 800 and cents_in("8.3") == 830 and cents_in("8.03") == 803
  expect cents_in("0") == 0 and cents_in("999999999999.99") == 99_999_999_999_999
}

test "any amount can be read, with any number of zeros before it" (receipt: Receipt) {
  expect cents_in("0".repeat(each(0, 1, 30, 5000)) + receipt.text()) == receipt.units
}

test "nothing else is an amount" {
  text = each(".", "-0", " 8", "8 ", "8\n", "8.3.0", "8..3", "8.-3", "8.e1", "1_000", "0x8", "٨")
  expect cents_in(text) is none
}

test "an amount that's too large is refused, however long it is" {
  expect cents_in("1" + "0".repeat(each(12, 17, 19, 5000)) + each("", ".00")) is none
}
