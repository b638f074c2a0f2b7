import ./chambers { Chamber }

test "a drop makes one splash, on the floor or on the lake, which then fades" {
  (x, is_on_lake) = each((100, false), (256, true))
  var cave = Chamber.bare.build(1), spray = Spray()
  cave.set_leak(x, 9)
  for _ in 0..300 {
    cave.tick()
    cave.plug_leak(x)
    spray.notice(cave.drops)
  }

  expect spray.splashes.map(splash => splash.is_on_lake) == [is_on_lake]
  spray.fade(3)
  expect spray.splashes.is_empty()
}
