// Makes the maps of a plan, one to a page.
part atlas_proof

import ./braille { Cell }
import ./building
import ./codes { Codes }
import ./drawing { Mark }
import ./file_promises
import ./fitting { Settings, Sheet }
import ./floor { Floor }
import ./geometry { Axis, Box, Span }
import ./layout { Style }
import ./numbers
import ./page_promises
import ./plan_file { Feature, Plan }
import ./plan_promises
import ./promises
import ./route_promises
import ./spelling

pub type Atlas {
  pub readonly title: Text?,
  pub readonly marks: List<Mark>,
  pub readonly floor: Floor,
  pub readonly sheets: List<Sheet>,
  pub readonly settings: Settings,
}
  claim page_promises.labels_have_room(@marks)
  claim page_promises.fit_paper(@sheets, @settings.cells, @settings.lines)

pub fn make(plan: Plan, settings: Settings) -> Atlas {
  proved require plan_promises.is_well_formed(plan.features), file_promises.rooms_are_walled(plan)
  claim if building.assemble(plan.features) returns features {
    succeeds and page_promises.is_atlas_of(result, features, settings)
  } else {
    fails
  }

  claim if building.assemble(plan.features) returns features {
    succeeds and every room in plan.rooms {
      promises.keeps_labels_in_room(
        room,
        features,
        result.marks.map(mark => mark.dots),
        settings.gap,
      )
    }
  }

  claim if building.assemble(plan.features) returns features {
    succeeds and route_promises.has_each(features, result.floor)
  }

  features = building.assemble(plan.features)
  names = features.filter(feature => feature.kind is :label).map(label => label.name)
  numbered = numbers_for(names, settings)
  letters = codes.assign(names_for_letters(names, numbered, settings))
  label_cells = features.map(feature => Size(code_for(feature, numbered, letters).size))
  has_posts = features.map(feature => building.needs_posts(feature, features))
  style = Style { gap: settings.gap, door: settings.door, label_cells, has_posts }
  best = fitting.fit(features, style, settings)
  marks = List.filled_by(features.size, i => {
    mark_for(features[i], best.boxes[i], style.has_posts[i], numbered, letters)
  })

  prove marks.map(mark => mark.dots) == best.boxes
  prove every i in 0..marks.size { marks[i].code.size == style.label_cells[i] }
  proof ends_are_drawn(features, best.boxes, marks)
  proof posts_are_drawn(features, best.boxes, marks, settings.gap, settings.door, style.has_posts)
  proof labels_are_true(marks, names, numbered, letters, settings)
  prove every room in plan.rooms {
    promises.keeps_labels_in_room(room, features, best.boxes, settings.gap)
  } by {
    walls_enclose(room, plan.features, features)
    labels_keep_to_room(room, features, best.boxes, settings.gap, settings.door)
  }

  Atlas { title: plan.title, marks, floor: Floor(features), sheets: best.sheets, settings }
}

// Returns the lines of the page for the sheet at `index`.
pub fn Atlas.page(self, index: Size) -> List<List<Cell>> {
  require index < @sheets.size
  claim result.size >= 2 and page_promises.is_map_of(result[2..], @sheets[index].window, @marks)
  claim result.size <= @settings.lines
  claim if index + 1 < page_promises.too_many_maps { page_promises.is_on_paper(result, @settings) }

  number = braille.from_ascii("map ") + spell_number(index + 1)
  in_full = number + braille.from_ascii(" of ") + spell_number(@sheets.size)
  heading = if in_full.size <= @settings.cells { in_full } else { number }
  [heading, []] + drawing.draw(@marks, @sheets[index].window)
}

fn spell_number(number: Int) -> List<Cell> {
  claim if 0 <= number < page_promises.too_many_maps { result.size <= 8 }

  spelling.spell_word("{number}") catch _ { panic("digits have signs") }
}

fn mark_for(
  feature: Feature,
  dots: Box,
  has_posts: Bool,
  numbered: Map<Text, Text>,
  letters: Codes,
) -> Mark {
  proved require are_numbers(numbered)
  claim if feature.kind is :label { is_labeled(result, numbered, letters) }

  Mark {
    kind: feature.kind,
    dots,
    name: feature.name,
    code: code_for(feature, numbered, letters),
    number: if feature.kind is :label { numbered.get(feature.name) } else { none },
    has_posts,
  }
}

fn code_for(feature: Feature, numbered: Map<Text, Text>, letters: Codes) -> Text {
  proved require are_numbers(numbered)

  if feature.kind is not :label { return "" }
  if numbered.get(feature.name) is some(digits) { return numbers.signs_for(digits) }
  letters.by_name.get(feature.name) else panic("every name has a number or letters")
}

// The names that are labeled by their numbers. Part of a number would read as another room's, so a
// line has to hold all of it, with its sign.
fn numbers_for(names: [Text], settings: Settings) -> Map<Text, Text> {
  claim are_numbers(result) and are_own_numbers(result, names, settings)

  if settings.numbers { numbers.own_numbers(names, settings.cells - 1) } else { Map() }
}

// Names choose their letters in this order. Those whose numbers can't be used come last, so that
// they take none from the rest.
fn names_for_letters(names: [Text], numbered: Map<Text, Text>, settings: Settings) -> List<Text> {
  names
    .filter(name => not numbered.has(name))
    .sorted_by(name => settings.numbers and numbers.number_in(name) is not none)
}
