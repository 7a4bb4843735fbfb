expect read("150") == Integer.from_int(150_000)
expect read("+12.5") == Integer.from_int(12_500)
expect read("-.25") == Integer.from_int(-250)
expect read("7.") == Integer.from_int(7000)
expect read("0.00100") == Integer.from_int(1)
expect read("-0") == Integer.from_int(0)
expect read("0.0005") fails :too_fine

test "only a plain decimal is a number" {
  word = each("", ".", "-", "+-1", "-+1", "1e3", "1,5", "1.2.3", "12mm", "inf", "1.é", " 1")
  expect read(word) fails :not_a_number
}

expect text(Integer.from_int(0)) == "0"
expect text(Integer.from_int(100_000)) == "100"
expect text(Integer.from_int(-50)) == "-0.05"
expect signed_text(Integer.from_int(12_500)) == "+12.5"
expect signed_text(Integer.from_int(0)) == "0"

test "a length reads back as it was written" (length: Length) {
  expect read(text(length)) == length
  expect read(signed_text(length)) == length
}
