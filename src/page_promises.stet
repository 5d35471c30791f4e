// What the pages promise their reader. A sheet's window is measured in cells, and all else in dots.
// These share no logic with the code that they judge.
import ./fitting { Sheet }
import ./geometry { Box, Span }
import ./plan_file { Feature }

// No map has more than `cells` on a line, or more than `lines` with its heading and the blank line.
pub spec fn fit_paper(sheets: [Sheet], cells: Int, lines: Int) -> Bool {
  every sheet in sheets {
    sheet.window.across.high - sheet.window.across.low + 1 <= cells
      and sheet.window.down.high - sheet.window.down.low + 3 <= lines
  }
}

// Every dot of every wall and doorway is on some map.
pub spec fn show_every_dot(sheets: [Sheet], features: [Feature], boxes: [Box]) -> Bool {
  every i in 0..features.size {
    if features[i].kind is not :label { show_all_of(sheets, boxes[i]) }
  }
}

pub spec fn show_all_of(sheets: [Sheet], box: Box) -> Bool {
  every x in box.across.low..=box.across.high, y in box.down.low..=box.down.high {
    any sheet in sheets { shows_dot(sheet.window, x, y) }
  }
}

// Every doorway and label that a page can hold is whole on one. A doorway's ends are its posts.
pub spec fn keep_whole(
  sheets: [Sheet],
  features: [Feature],
  boxes: [Box],
  cells: Int,
  lines: Int,
) -> Bool {
  every i in 0..features.size {
    if features[i].kind is not :wall and page_can_hold(boxes[i], cells, lines) {
      any sheet in sheets { shows_whole(sheet.window, boxes[i]) }
    }
  }
}

// A doorway that a page could hold in the `tight` layout isn't stretched until none can.
pub spec fn stretches_no_doorway(
  features: [Feature],
  tight: [Box],
  boxes: [Box],
  cells: Int,
  lines: Int,
) -> Bool {
  tight.size == features.size and boxes.size == features.size and every i in 0..features.size {
    if features[i].kind is :doorway and page_can_hold(tight[i], cells, lines) {
      page_can_hold(boxes[i], cells, lines)
    }
  }
}

pub spec fn page_can_hold(box: Box, cells: Int, lines: Int) -> Bool {
  box.across.high / 2 - box.across.low / 2 + 1 <= cells
    and box.down.high / 3 - box.down.low / 3 + 3 <= lines
}

pub spec fn shows_whole(window: Box, box: Box) -> Bool {
  shows_dot(window, box.across.low, box.down.low)
    and shows_dot(window, box.across.high, box.down.high)
}

pub spec fn shows_dot(window: Box, x: Int, y: Int) -> Bool {
  2 * window.across.low <= x < 2 * (window.across.high + 1)
    and 3 * window.down.low <= y < 3 * (window.down.high + 1)
}
