fn label_of(text: Str) -> Text? { Group.read(text)?.label() }

expect label_of("50-90") == "50% to 90%"
expect label_of("0-100") == "0% to 100%"
expect label_of("12.50-99.999999") == "12.5% to 99.999999%"

test "anything but two rising percentages is refused" {
  expect Group.read(each("", "-", "50", "50-", "-50", "a-b", "1-2-3", "1%-2%", "1 - 2")) is none
  expect Group.read(each("50-50", "60-50", "-1-5", "0--5", "90-100.5", "0-0.0000001")) is none
}

test "deciles come first, and a repeated group stays at its first place" {
  given = ["25-75", "10.0-20", "0-50", "25-75.0"].filter_map(text => Group.read(text))
  expect chosen(false, given).map(group => group.text()).join(" ") == "25-75 10-20 0-50"
  expect chosen(true, given).map(group => group.text()).join(" ")
    == "0-10 10-20 20-30 30-40 40-50 50-60 60-70 70-80 80-90 90-100 25-75 0-50"
}

expect Group { from: 50, to: 100 }.among(10) == Band { start: 5, end: 10, before: 0, after: 0 }

expect Group { from: 25, to: 72 }.among(10)
  == Band { start: 2, end: 8, before: 50_000_000, after: 80_000_000 }
