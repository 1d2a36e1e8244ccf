test "amounts are read exactly" {
  expect read("1200") == Integer.from_int(1_200_000_000)
  expect read("-35.5") == Integer.from_int(-35_500_000)
  expect read("0.000001") == Integer.from_int(1)
  expect read("-0") == Integer.from_int(0)
  expect read("9".repeat(max_digits)) is not none
}

test "anything but a plain number is refused" {
  expect read(each("", "-", "--1", "+1", "1.", ".5", "1.2.3", "1,200", "1e3", "$5", "1.-2")) is none
  expect read("0.0000001") is none
  expect read("9".repeat(max_digits + 1)) is none
}

expect text(Integer.from_int(1_200_000_000)) == "1,200"
expect text(Integer.from_int(-35_500_000)) == "-35.5"
expect text(Integer.from_int(0)) == "0"
expect with_point(Integer.from_int(-5), 2) == "-0.05"

test "an amount reads back as it was written" (millionths: Int) {
  amount = Integer.from_int(millionths)
  expect read(text(amount).replace(",", "")) == amount
}
