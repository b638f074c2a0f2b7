const neighbors = [Cell { x: 160, y: 62 }, Cell { x: 150, y: 62 }]

test "a drag takes the nearest mark within 8 cells, or the left one in a tie" {
  (x, y, expected): (F32, F32, Int?) = each(
    (142.5, 53, 150),
    (142.4, 53, none),
    (150.5, 45, 150),
    (150.5, 61.1, none),
    (144.5, 59, none),
    (155.5, 50, 150),
    (155.6, 50, 160),
  )
  expect leak_marked_near(vec2(x, y), neighbors, []) == expected
  expect leak_marked_near(vec2(x, y), neighbors.reversed(), []) == expected
}

test "a mark is found where it's drawn, under a high roof or below the page's words" {
  expect leak_marked_near(vec2(150.5, 12), [Cell { x: 150, y: 1 }], []) == 150

  words = Area { top_left: vec2(0, 0), bottom_right: vec2(200, 70) }
  expect leak_marked_near(vec2(150.5, 53), neighbors, [words]) is none
  expect leak_marked_near(vec2(150.5, 75), neighbors, [words]) == 150
}

expect leak_marked_near(vec2(150.5, 53), [], []) is none
