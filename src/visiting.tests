// Compares what the key says with a visit to the building, square by square. It shares no logic
// with the program.
import ./atlas
import ./fitting { Settings }
import ./key
import ./plan_file
import ./squares { Line, Site, Square }

// A site, with the space of each of its squares.
data Building { site: Site, spaces: Map<Square, Int> }

fn Building.new(site: Site) -> Building { Building { site, spaces: site.spaces() } }

fn Building.space(self, square: Square) -> Int { @spaces.get(square) else panic("it's on paper") }

// What the side of `door` that has `square` is called.
fn Building.side_name(self, door: Line, square: Square) -> Text {
  if @space(square) == 0 { return "outside" }

  (from, to) = (@site.point(door.from), @site.point(door.to))
  here = @site.names.filter(name => @space(@site.square_of(name)) == @space(square))
  for is_room in [true, false] {
    nearest_first = here.filter(name => name.is_room == is_room).sorted_by(name => {
      (2 * name.x - from.0 - to.0).abs() + (2 * name.y - from.1 - to.1).abs()
    })

    if nearest_first.first() is some(name) { return name.text }
  }

  "an unnamed space"
}

test "each doorway of any plan says where it leads" (seed: u64) {
  set_time_limit(120s)
  building = Building(squares.random_site(seed))
  entries = key.entries(atlas.make(plan_file.parse(building.site.text), Settings {}))
  in_order = building.site.doors.sorted_by(door => (door.from.1, door.from.0))
  for index, entry in entries.last_items(in_order.size) {
    door = in_order[index]
    (first, second) = door.borders()[0]
    (one, other) = (building.side_name(door, first), building.side_name(door, second))
    expect entry.starts_with("{door.name}: ")
    expect entry.cut_text(". ").1
      == if door.from.1 == door.to.1 {
        "Above: {one}. Below: {other}."
      } else {
        "Left: {one}. Right: {other}."
      }
  }
}
