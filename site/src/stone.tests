import ./test_helpers/sketches { sketch, spot }

const layer = Layer { year: 7 }

test "a cell takes mineral until it's full, and is solid from then on" {
  var roof = sketch("#")
  expect roof.deposit(spot(0, 1), 999, layer) == 999
  expect not roof.is_solid(spot(0, 1))
  expect roof.deposit(spot(0, 1), 50, layer) == 1
  expect roof.is_solid(spot(0, 1))
  expect roof.deposit(spot(0, 1), 50, Layer { year: 9 }) == 0
  expect roof.years[spot(0, 1).index()] == 7
}

test "calcite won't grow in midair, off a corner or inside bedrock" {
  var roof = sketch("#")
  expect roof.deposit(each(spot(0, 2), spot(1, 1), spot(0, 0)), 10, layer) == 0
}

test "replacing a cell frees its mineral" {
  var roof = sketch("#")
  _ = roof.deposit(spot(0, 1), 300, layer)
  expect roof.replace(spot(0, 1), each(Material.all)) == 300
  expect roof.calcite_at(spot(0, 1)) == 0
}

test "the grid is walled in on three sides, and open to the lake" {
  empty = Stone()
  expect empty.is_solid(Cell { x: -1, y: 5 }) and empty.is_solid(Cell { x: width, y: 5 })
  expect empty.is_solid(Cell { x: 5, y: -1 })
  expect not empty.is_solid(Cell { x: 5, y: height })
}
