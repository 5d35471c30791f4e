// Makes the maps of a plan.
import ./braille { Cell }
import ./building
import ./codes { Codes }
import ./drawing { Mark }
import ./geometry { Box }
import ./layout { Dots, Style }
import ./plan_file { Feature, Plan }

pub data Settings { gap: Dots = 2, door: Dots = 3 }

pub data Sheet { lines: List<List<Cell>> }

pub data Atlas { title: Text?, codes: Codes, sheets: List<Sheet> }

pub fn make(plan: Plan, settings: Settings) -> Atlas {
  features = building.assemble(plan.features)
  labels = features.filter(feature => feature.kind is :label)
  codes = codes.assign(labels.map(label => label.name))
  style = Style { gap: settings.gap, door: settings.door, letters: Dots(codes.letters) }
  boxes = layout.arrange(features, style)
  marks = List.filled_by(features.size, i => mark_for(features[i], boxes[i], codes))
  right = boxes.map(box => box.across.high).max() else panic("a building has a wall")
  bottom = boxes.map(box => box.down.high).max() else panic("a building has a wall")
  window = Box.between(0, 0, right, bottom).in_cells()
  Atlas { title: plan.title, codes, sheets: [Sheet { lines: drawing.draw(marks, window) }] }
}

fn mark_for(feature: Feature, dots: Box, codes: Codes) -> Mark {
  var mark = Mark { kind: feature.kind, dots, name: feature.name }
  if feature.kind is :label {
    mark.code = codes.by_name.get(feature.name) else panic("every label has a code")
  }

  mark
}
