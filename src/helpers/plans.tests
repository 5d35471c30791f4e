// Helps tests to take a plan's text as far through the program as they need.
import ../atlas { Atlas }
import ../building
import ../drawing { Mark }
import ../fitting { Settings }
import ../floor { Floor }
import ../plan_file { Feature, Mistake }

pub fn building_of(text: Str) -> List<Feature> { building.assemble(plan_file.parse(text).features) }

pub fn floor_of(text: Str) -> Floor { Floor(building_of(text)) }

pub fn atlas_of(text: Str, settings: Settings = Settings {}) -> Atlas {
  atlas.make(plan_file.parse(text), settings)
}

// The line and the message of the plan's mistake, or "accepted".
pub fn refusal(text: Str) -> Text {
  _ = building_of(text) catch Mistake(mistake) { return "{mistake.line}: {mistake.message}" }
  "accepted"
}

pub fn mark_named(name: Str, maps: Atlas) -> read Mark {
  maps.marks.first_where(mark => mark.name == name) else panic("no mark is named {name}")
}
