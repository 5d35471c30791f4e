fn spans(ends: [(Int, Int)]) -> List<Span> { ends.map(((low, high)) => Span { low, high }) }

test "what fits takes one page, and one more cell takes two" {
  expect split(10, 10, spans([(0, 9)])) == spans([(0, 9)])
  expect split(11, 10, []) == spans([(0, 9), (10, 10)])
}

test "a page ends early rather than cut a span" {
  expect split(15, 10, spans([(8, 11)])) == spans([(0, 7), (8, 14)])
}

test "pages overlap where spans interlock" {
  expect split(15, 10, spans([(5, 9), (8, 11)])) == spans([(0, 9), (8, 14)])
}

test "a span that's longer than a page is cut" {
  expect split(15, 10, spans([(2, 12)])) == spans([(0, 9), (10, 14)])
}
