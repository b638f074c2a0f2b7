import ./chambers { Chamber }

test "a drop makes one splash, on the floor or on the lake, which then fades" {
  (x, kind) = each((100, Kind.on_stone), (256, Kind.on_lake))
  var cave = Chamber.bare.build(1), spray = Spray()
  cave.set_leak(x, 9)
  for _ in 0..300 {
    cave.tick()
    cave.plug_leak(x)
    spray.notice(cave.drops)
  }

  expect spray.splashes.map(splash => splash.kind) == [kind]
  spray.fade(3)
  expect spray.splashes.is_empty()
}
