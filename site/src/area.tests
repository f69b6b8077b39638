const room = Area { left: 0.0, top: 0.0, right: 100.0, bottom: 100.0 }
const wanted = Area { left: 40.0, top: 40.0, right: 60.0, bottom: 50.0 }

test "an area stays where it's wanted, or moves the least that it can, or has no place" {
  expect nearest_clear(wanted, room, []) == wanted
  post = Area { left: 55.0, top: 0.0, right: 58.0, bottom: 100.0 }
  expect nearest_clear(wanted, room, [post]) == Area { ..wanted, left: 34.0, right: 54.0 }
  beam = Area { ..room, top: 30.0, bottom: 44.0 }
  expect nearest_clear(wanted, room, [beam]) == Area { ..wanted, top: 45.0, bottom: 55.0 }
  expect nearest_clear(wanted, room, [Area { ..room, top: 5.0 }]) is none
}
