import ./braille

test "a name's number is its last word, if that's only the digits 0 to 9" {
  expect ["Room 101", "101", "Level 2 bay 007"].map(number_in) == ["101", "101", "007"]
  name =
    each("Room 2B", "B12", "Bay 1.5", "Level 2 lobby", "Level -1", "Bay +1", "Room ٣", "３", "")
  expect number_in(name) is none
}

test "a number is its sign and then its digits as written" {
  expect ["7", "101", "007", "1234567890"].map(digits => {
    braille.to_unicode(braille.from_ascii(signs_for(digits)))
  }) == ["⠼⠛", "⠼⠁⠚⠁", "⠼⠚⠚⠛", "⠼⠁⠃⠉⠙⠑⠋⠛⠓⠊⠚"]
}

test "numbers go from the lowest, and then from the shortest" {
  huge = "9".repeat(40)
  in_order: List<Text> = ["0", "00", "7", "07", "007", "9", "10", "010", "11", huge, "1{huge}"]
  expect in_order.reversed().sorted_by(digits => rank(digits)) == in_order
}

type Zeros = Int where 0 <= it <= 3

test "any two numbers rank as their values do" (a: u16, b: u16, a_zeros: Zeros, b_zeros: Zeros) {
  (first, second) = ("0".repeat(a_zeros) + "{a}", "0".repeat(b_zeros) + "{b}")
  expect (rank(first) < rank(second)) == ((a, a_zeros) < (b, b_zeros))
}
