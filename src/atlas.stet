// Makes the maps of a plan, one to a page.
import ./braille { Cell }
import ./building
import ./codes { Codes }
import ./drawing { Mark }
import ./fitting { Cells, Settings, Sheet }
import ./geometry { Box }
import ./layout { Dots, Style }
import ./plan_file { Feature, Plan }
import ./plan_promises
import ./spelling

pub data Atlas { title: Text?, marks: List<Mark>, sheets: List<Sheet> }

pub fn make(plan: Plan, settings: Settings) -> Atlas {
  proved require plan_promises.is_well_formed(plan.features)

  features = building.assemble(plan.features)
  labels = features.filter(feature => feature.kind is :label)
  codes = codes.assign(labels.map(label => label.name))
  style = Style { gap: settings.gap, door: settings.door, letters: Dots(codes.letters) }
  best = fitting.fit(features, style, settings)
  marks = List.filled_by(features.size, i => mark_for(features[i], best.boxes[i], codes))
  Atlas { title: plan.title, marks, sheets: best.sheets }
}

// Returns the lines of the page for the sheet at `index`.
pub fn Atlas.page(self, index: Size, cells: Cells) -> List<List<Cell>> {
  number = braille.from_ascii("map ") + spell_number(index + 1)
  in_full = number + braille.from_ascii(" of ") + spell_number(@sheets.size)
  heading = if in_full.size <= cells { in_full } else { number }
  [heading, []] + drawing.draw(@marks, @sheets[index].window)
}

fn spell_number(number: Int) -> List<Cell> {
  spelling.spell_word("{number}") catch _ { panic("digits have signs") }
}

fn mark_for(feature: Feature, dots: Box, codes: Codes) -> Mark {
  var mark = Mark { kind: feature.kind, dots, name: feature.name }
  if feature.kind is :label {
    mark.code = codes.by_name.get(feature.name) else panic("every label has a code")
  }

  mark
}
