// Why what's promised of the layout is true of the finished maps.
part of atlas

// A doorway's ends keep their order with those of the walls that they're on.
proof fn posts_are_drawn(features: [Feature], boxes: [Box], marks: [Mark]) {
  require boxes.size == features.size, marks.size == features.size
  require every i in 0..marks.size {
    marks[i].kind == features[i].kind and marks[i].dots == boxes[i]
  }

  require promises.is_sound(features)
  require promises.keeps_order(features, boxes), promises.keeps_doorways_open(features, boxes)
  claim page_promises.doorways_have_posts(marks)

  prove every i in 0..marks.size, j in 0..marks.size {
    if features[i].kind is :doorway and features[j].kind is :wall {
      (door, wall) = (features[i].box, features[j].box)
      (if promises.has_point(wall, door.across.low, door.down.low) {
        promises.has_point(marks[j].dots, marks[i].dots.across.low, marks[i].dots.down.low)
      })
        and (if promises.has_point(wall, door.across.high, door.down.high) {
          promises.has_point(marks[j].dots, marks[i].dots.across.high, marks[i].dots.down.high)
        })
    }
  }
}
