// Why more pages lose nothing. Each axis is divided so that it keeps its promises (`is_divided`),
// and a row and a column that have any figure in common make a sheet.
part of fitting

spec fn is_in_page(dot: Int, page: Span, axis: Axis) -> Bool {
  match axis {
    :across => 2 * page.low <= dot < 2 * (page.high + 1)
    :down => 3 * page.low <= dot < 3 * (page.high + 1)
  }
}

spec fn is_too_long(span: Span, axis: Axis, room: Int) -> Bool {
  match axis {
    :across => span.high / 2 - span.low / 2 >= room
    :down => span.high / 3 - span.low / 3 >= room
  }
}

spec fn is_divided(
  division: Division,
  figures: [Figure],
  dots: [Span],
  axis: Axis,
  room: Int,
) -> Bool {
  dots.size == figures.size
    and (every page in division.pages { page.high - page.low < room })
    and (every i in 0..dots.size {
      every dot in dots[i].low..=dots[i].high {
        any page in division.pages { is_in_page(dot, page, axis) }
      }
    })
    and (every i in 0..dots.size {
      if figures[i].feature.kind is not :wall and not is_too_long(dots[i], axis, room) {
        any page in division.pages {
          is_in_page(dots[i].low, page, axis) and is_in_page(dots[i].high, page, axis)
        }
      }
    })
    and every i in 0..dots.size {
      division.cut_doorways.has(i)
        == (figures[i].feature.kind is :doorway and is_too_long(dots[i], axis, room))
    }
}

spec fn is_paged(draft: Draft, figures: [Figure], settings: Settings) -> Bool {
  draft.boxes.size == figures.size
    and page_promises.fit_paper(draft.sheets, settings.cells, settings.lines)
    and page_promises.show_every_dot(draft.sheets, features_of(figures), draft.boxes)
    and page_promises.keep_whole(
      draft.sheets,
      features_of(figures),
      draft.boxes,
      settings.cells,
      settings.lines,
    )
    and every i in 0..figures.size {
      if figures[i].feature.kind is :doorway {
        page_promises.page_can_hold(draft.boxes[i], settings.cells, settings.lines)
          == not (draft.columns.cut_doorways.has(i) or draft.rows.cut_doorways.has(i))
      }
    }
}

spec fn has_sheet(sheets: [Sheet], across: Span, down: Span) -> Bool {
  any sheet in sheets { sheet.window.across == across and sheet.window.down == down }
}

spec fn shows_any(figures: [Figure], boxes: [Box], across: Span, down: Span) -> Bool {
  any i in 0..figures.size {
    drawing.shows(Box { across, down }, figures[i].feature.kind, boxes[i])
  }
}

proof fn pages_have_dots(split: [Span], last: Int, axis: Axis) {
  require every cell in 0..last / axis.cell_dots + 1 {
    any page in split { page.low <= cell <= page.high }
  }

  claim every dot in 0..=last {
    any page in split { is_in_page(dot, page, axis) }
  }

  prove every dot in 0..=last {
    any page in split { is_in_page(dot, page, axis) }
  } by {
    cell = dot / axis.cell_dots
    prove any page in split { page.low <= cell <= page.high }
  }
}
