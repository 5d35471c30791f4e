// Makes the maps of a plan, one to a page.
part atlas_proof

import ./braille { Cell }
import ./building
import ./codes
import ./drawing { Mark }
import ./file_promises
import ./fitting { Settings, Sheet }
import ./floor { Floor }
import ./geometry { Axis, Box, Span }
import ./layout { Figure }
import ./layout_promises
import ./page_promises
import ./plan_file { Feature, Plan }
import ./plan_promises
import ./promises
import ./route_promises
import ./spelling

pub type Atlas {
  pub readonly title: Text?,
  pub readonly marks: List<Mark>,
  pub readonly floor: Floor,
  pub readonly sheets: List<Sheet>,
  pub readonly settings: Settings,
}
  claim page_promises.labels_fill_cells(@marks)
  claim page_promises.labels_stand_alone(@marks)
  claim page_promises.fit_paper(@sheets, @settings.cells, @settings.lines)

pub fn make(plan: Plan, settings: Settings) -> Atlas {
  proved require plan_promises.is_well_formed(plan.features), file_promises.rooms_are_walled(plan)
  claim if building.assemble(plan.features) returns features {
    succeeds and page_promises.is_atlas_of(result, features, settings)
  } else {
    fails
  }

  claim if building.assemble(plan.features) returns features {
    succeeds and every room in plan.rooms {
      promises.keeps_labels_in_room(
        room,
        features,
        result.marks.map(mark => mark.dots),
        settings.gap,
      )
    }
  }

  claim if building.assemble(plan.features) returns features {
    succeeds and route_promises.has_each(features, result.floor)
  }

  features = building.assemble(plan.features)
  figures = figures_for(features, settings)
  best = fitting.fit(figures, settings)
  marks = List.filled_by(figures.size, i => {
    Figure { feature, code, has_posts } = figures[i]
    Mark { kind: feature.kind, dots: best.boxes[i], name: feature.name, code, has_posts }
  })

  prove marks.map(mark => mark.dots) == best.boxes
  proof ends_are_drawn(features, best.boxes, marks)
  proof posts_are_drawn(features, figures, best.boxes, marks, settings.gap, settings.door)
  proof labels_are_true(figures, marks, settings)
  prove every room in plan.rooms {
    promises.keeps_labels_in_room(room, features, best.boxes, settings.gap)
  } by {
    walls_enclose(room, plan.features, features)
    labels_keep_to_room(room, features, best.boxes, settings.gap)
  }

  Atlas { title: plan.title, marks, floor: Floor(features), sheets: best.sheets, settings }
}

fn figures_for(features: [Feature], settings: Settings) -> List<Figure> {
  proved require plan_promises.doors_are_lines(features)
  claim layout_promises.features_of(result) == features
  claim every figure in result {
    figure.has_posts
      == (figure.feature.kind is :doorway
        and promises.is_wall_to_wall(figure.feature.box, features))
  }

  claim are_labeled(result, settings)

  names = features.filter(feature => feature.kind is :label).map(label => label.name)
  chosen = codes.choose(names, settings.numbers, settings.cells)
  figures = features.map(feature => Figure {
    feature,
    code: if feature.kind is :label { chosen.get(feature.name) } else { none },
    has_posts: building.needs_posts(feature, features),
  })

  proof names_are_the_labels(names, figures)
  figures
}

// Returns the lines of the page for the sheet at `index`.
pub fn Atlas.page(self, index: Size) -> List<List<Cell>> {
  require index < @sheets.size
  claim result.size >= 2 and page_promises.is_map_of(result[2..], @sheets[index].window, @marks)
  claim result.size <= @settings.lines
  claim if index + 1 < page_promises.too_many_maps { page_promises.is_on_paper(result, @settings) }

  number = braille.from_ascii("map ") + spell_number(index + 1)
  in_full = number + braille.from_ascii(" of ") + spell_number(@sheets.size)
  heading = if in_full.size <= @settings.cells { in_full } else { number }
  [heading, []] + drawing.draw(@marks, @sheets[index].window)
}

fn spell_number(number: Int) -> List<Cell> {
  claim if 0 <= number < page_promises.too_many_maps { result.size <= 8 }

  spelling.spell_word("{number}") catch _ { panic("digits have signs") }
}
