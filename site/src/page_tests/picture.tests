// What the GPU draws: stone, water and light.
import test_tabs { open_tab, wait }
import ../test_helpers/page_steps {
  brightest_in, brightness, color_at, drag, has_water, is_air, look, open_cave, point_at, tap,
}

with test_tabs

test "stone is drawn where it has grown, and the lamp shines through it" {
  set_time_limit(10m)
  tab = open_cave()
  point_at(tab, 300, 130)
  look(tab)
  (stalagmite, air, rock) =
    (color_at(tab, 58, 205), color_at(tab, 420, 170), color_at(tab, 250, 20))
  expect stalagmite.r > 100 and stalagmite.r > stalagmite.b
  expect air.b > air.r and air.b > 30
  expect 15 < rock.r < 70 and (Int(rock.r) - rock.b).abs() < 12
  expect brightness(tab, 300, 130) > 700
  unlit_curtain = brightness(tab, 176, 64)

  point_at(tab, 176, 76)
  look(tab)
  expect brightness(tab, 176, 64) > unlit_curtain + 100
  expect brightness(tab, 300, 130) < 250
}

test "drops fall under a stalactite, and the lake ripples and mirrors the stone" {
  set_time_limit(10m)
  tab = open_cave()
  wait(3s)
  look(tab)
  expect has_water(tab, 258.5, 110, 170)
  expect not has_water(tab, 268.5, 110, 170)
  expect brightest_in(tab, (310, 257), (335, 258)) > brightest_in(tab, (400, 257), (425, 258)) + 60
  expect color_at(tab, 62, 282).r > color_at(tab, 20, 282).r + 30
}

test "a ledge casts a shadow, and stone glows where the lamp's rays don't reach its face" {
  set_time_limit(10m)
  tab = open_cave()
  tab.click("Pause")
  point_at(tab, 320, 160)
  look(tab)
  in_beam = color_at(tab, 320, 198).r

  tab.click("Rock")
  drag(tab, (300, 180), (340, 180))
  point_at(tab, 320, 160)
  look(tab)
  expect color_at(tab, 320, 198).r + 15 < in_beam

  // From inside a stalagmite, the stone itself shades what's farther down.
  point_at(tab, 60, 175)
  look(tab)
  expect color_at(tab, 60, 204).r > 180
}

test "drops splash on a stalagmite, and a severed straw falls in chips" {
  set_time_limit(10m)
  tab = open_cave()
  tab.click("Chisel")
  point_at(tab, 36, 68)
  wait(500ms)
  tap(tab, 36, 68)
  wait(400ms)
  look(tab)

  // The straw ended at 110.
  expect brightest_in(tab, (32, 126), (41, 132)) > 350

  // Only splashes throw water to the left of the stalagmite's drip, and they do so at random.
  var frames = 1
  while brightest_in(tab, (56, 153), (63, 158)) <= 350 {
    look(tab)
    frames += 1
    expect frames <= 5
  }
}

test "the cave outlives the GPU" {
  set_time_limit(10m)
  tab = open_cave()
  tab.click("Rock")
  drag(tab, (300, 180), (340, 180))
  point_at(tab, 30, 130)
  tab.lose_gpu(missing_for: 1s)
  wait(3s)
  look(tab)
  expect not is_air(tab, 315, 177) and is_air(tab, 315, 160)
}

test "a browser without a GPU is told why there's no picture" {
  set_time_limit(10m)
  tab = open_tab("/")
  wait(50ms)
  expect tab.is_visible("This page needs WebGPU.")
}
