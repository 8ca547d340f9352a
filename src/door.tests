import ./units { Time, Value }

fn at(time: Time, value: Value) -> Point { Point { time, value } }

test "a line may stray by exactly the tolerance, and no more" {
  sign = each(1, -1)
  door = Door(10, at(0, 0), at(1, 0))
  expect door.swing_to(at(2, 20 * sign)) is not none
  expect door.swing_to(at(2, 21 * sign)) is none
}

test "the door shuts where the textbook's would draw a line that strays" {
  // A flat line is near both samples, but the one that ends at the second is 19 from the first.
  expect Door(10, at(0, 0), at(9, 10)).swing_to(at(10, -10)) is none
}

test "an early sample still holds the door after later ones" {
  var door = Door(10, at(0, 0), at(1, 10))
  for time in 2..100 {
    door = door.swing_to(at(time, 0)) else panic("a flat line fits")
  }

  expect door.swing_to(at(100, -1)) is none
}
