// Decides where pages begin and end along one axis. Everything here is measured in cells.
import ./geometry { Span }

// Covers the cells from 0 up to `extent` with pages of at most `size`. A page ends early to avoid
// cutting one of the spans in `keep`. If that earlier cut would split another, the page goes on to
// finish it, and the next page repeats some cells.
pub fn split(extent: Size, size: Size, keep: [Span]) -> List<Span> {
  require size > 0
  require every span in keep { 0 <= span.low and span.high < extent }
  claim every page in result {
    0 <= page.low and page.high < extent and page.high - page.low < size
  }

  claim every cell in 0..extent {
    any page in result { page.low <= cell <= page.high }
  }

  claim every span in keep {
    if span.high - span.low < size {
      any page in result { page.low <= span.low and span.high <= page.high }
    }
  }

  var pages = List<Span>(), start = 0
  while start < extent {
    invariant every span in keep {
      if span.high - span.low < size and span.low < start {
        any page in pages { page.low <= span.low and span.high <= page.high }
      }
    }

    next = next_start(min(start + size, extent), size, keep)
    pages.push(Span { low: start, high: last_cell(next, size, keep) })
    start = next
  }

  pages
}

// The next page begins at `limit`, or earlier with the first span that a cut there would split.
fn next_start(limit: Int, size: Size, keep: [Span]) -> Int {
  claim result == limit or any span in keep {
    result == span.low and span.high - span.low < size and span.high >= limit
  }

  claim result <= limit
  claim every span in keep {
    span.high - span.low >= size or span.high < limit or result <= span.low
  }

  var next = limit
  for span in keep {
    if span.size() <= size and span.high >= limit { next = min(next, span.low) }
  }

  next
}

// A page goes on until it has finished every span that begins before the next page does.
fn last_cell(next: Int, size: Size, keep: [Span]) -> Int {
  claim result == next - 1 or any span in keep {
    result == span.high and span.high - span.low < size and span.low < next
  }

  claim result >= next - 1
  claim every span in keep {
    span.high - span.low >= size or span.low >= next or span.high <= result
  }

  var last = next - 1
  for span in keep {
    if span.size() <= size and span.low < next { last = max(last, span.high) }
  }

  last
}
