const huge = "99999999999999999999999"

test "a range includes both ends, and one number is that line alone" {
  expect LineRange.read(each("40-60", "040-0060")) == LineRange { from: 39, to: 60 }
  expect LineRange.read(each("1", "1-1")) == LineRange { from: 0, to: 1 }
}

test "a range can't have a line 0, or run backward" {
  expect LineRange.read(each("0", "00", "0-0", "0-3", "1-0", "6-4", "5-4", "{huge}-4")) is none
}

test "a range is only N or N-M in digits" {
  expect LineRange.read(each("", "-", "4-", "-4", "4--6", "4-5-6", "4,6", "4..6", "4–6")) is none
  expect LineRange.read(each("+4", "4-+6", " 4", "4 - 6", "4\n", "1_0", "4.0", "0x4", "٤")) is none
}

test "a range stops at the last line, and can't begin past it" {
  expect LineRange.read(each("9-11", "9-12", "9-{huge}"))?.within(11)
    == LineRange { from: 8, to: 11 }
  expect LineRange.read("11")?.within(11) == LineRange { from: 10, to: 11 }
  expect LineRange.read(each("12", "12-14", huge)) is some(range) and range.within(11) is none
}
