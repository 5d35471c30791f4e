// What the layout promises the code that pages and draws it. Apart from `is_faithful`, these are
// only steps in a proof, toward the stronger promises to the reader that each one names.
import ./geometry { Box, Span }
import ./layout { Figure }
import ./page_promises
import ./plan_file { Feature }
import ./promises { apart, fills_cells, obstructs, touch }

pub spec fn is_laid_out(figures: [Figure], boxes: [Box], gap: Int, door: Int) -> Bool {
  promises.is_faithful(features_of(figures), boxes, gap)
    and keeps_doorways_wide(figures, boxes, door)
    and keeps_doorways_open(features_of(figures), boxes)
    and keeps_labels_on_cells(figures, boxes)
    and keeps_cells_beside_labels(features_of(figures), boxes)
}

pub spec fn features_of(figures: [Figure]) -> [Feature] { figures.map(figure => figure.feature) }

// A step toward `doorways_can_be_felt`. Each has room between its ends for its width and its posts.
spec fn keeps_doorways_wide(figures: [Figure], boxes: [Box], door: Int) -> Bool {
  every i in 0..figures.size {
    (real, width) = (figures[i].feature.box, opening(figures[i].has_posts, door))
    if figures[i].feature.kind is :doorway {
      is_wide(real.across, boxes[i].across, width) and is_wide(real.down, boxes[i].down, width)
    }
  }
}

// The fewest dots between a doorway's ends.
pub spec fn opening(has_posts: Bool, door: Int) -> Int {
  if has_posts { door + 2 } else { door }
}

pub spec fn is_wide(real: Span, drawn: Span, width: Int) -> Bool {
  real.low == real.high or drawn.high - drawn.low > width
}

// A step toward `doorways_can_be_felt`. A wall that leaves a doorway open in the building has no
// dot in the opening.
pub spec fn keeps_doorways_open(features: [Feature], boxes: [Box]) -> Bool {
  every i in 0..features.size, j in 0..features.size {
    if features[i].kind is :doorway
        and features[j].kind is :wall
        and obstructs(boxes[j], boxes[i]) {
      obstructs(features[j].box, features[i].box)
    }
  }
}

// A step toward `labels_fill_cells`. Each takes up a whole cell for each of its signs, on one line.
spec fn keeps_labels_on_cells(figures: [Figure], boxes: [Box]) -> Bool {
  every i in 0..figures.size {
    if figures[i].code is some(code) {
      fills_cells(boxes[i].across, 2, page_promises.cells_of(code))
        and fills_cells(boxes[i].down, 3, 1)
    }
  }
}

// A step toward `labels_stand_alone`. What doesn't meet a label is off its line, or has two blank
// columns between them.
spec fn keeps_cells_beside_labels(features: [Feature], boxes: [Box]) -> Bool {
  every i in 0..features.size, j in 0..features.size {
    if features[i].kind is :label and not touch(features[i].box, features[j].box) {
      apart(boxes[i].across, boxes[j].across, 2) or apart(boxes[i].down, boxes[j].down, 0)
    }
  }
}
