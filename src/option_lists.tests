test "reads numbers and ranges" {
  expect NumberList.read("-3..-1,7,-2..0")?.numbers() == [-3, -2, -1, 7, 0]
  expect NumberList.read(each("", "1,", "2..1", "1..", "..1", "1..2..3", "x", "3000000000")) is none
}

test "reads full as an item, but not as an end of a range" {
  expect DigitList.read("full,3..5,full,7")?.text() == "3..5,7..7,full"
  expect DigitList.read("full")?.text() == "full"
  expect DigitList.read("7")?.text() == "7..7"
  expect DigitList.read(each("", "full,", "1..full", "full..9", "full..full", "Full")) is none
}

test "reads bits in any spelling that an answer may have" {
  list = BitList.read("0,3c00..0x3C03,0X00000000000000000003c01") else panic("it's well formed")
  expect named_floats(:f16, [list], []) == [0, 0x3c00, 0x3c01, 0x3c02, 0x3c03]
}

test "refuses a list that isn't of bits and rising ranges" {
  expect BitList.read(each("", "1,", "0x", "2..1", "1..", "..1", "1..2..3", "g", "-1", "+1"))
    is none
  expect BitList.read("10000000000000000") is none
}

test "refuses a list of values with any bad item" {
  expect ValueList.read(each("", "1,", ",1", "1,inf,2", "1..2")) is none
}
