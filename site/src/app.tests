import test_tabs { css, open_tab, wait }
import ./visitor { brightness, color_at, drag, has_water, is_air, look, open_cave, point_at, tap }

with test_tabs

test "stone is drawn where it has grown, and the lamp shines through it" {
  set_time_limit(10m)
  tab = open_cave()
  point_at(tab, 300, 130)
  look(tab)
  (stalagmite, air, rock) =
    (color_at(tab, 58, 205), color_at(tab, 420, 170), color_at(tab, 250, 20))
  expect stalagmite.r > 100 and stalagmite.r > stalagmite.b
  expect air.b > air.r and air.b > 30
  expect 15 < rock.r < 70 and (Int(rock.r) - rock.b).abs() < 12
  expect brightness(tab, 300, 130) > 700
  unlit_curtain = brightness(tab, 176, 64)

  point_at(tab, 176, 76)
  look(tab)
  expect brightness(tab, 176, 64) > unlit_curtain + 100
  expect brightness(tab, 300, 130) < 250
}

test "drops fall under a stalactite, and the lake mirrors the stone" {
  set_time_limit(10m)
  tab = open_cave()
  look(tab)
  expect has_water(tab, 258.5, 110, 170)
  expect not has_water(tab, 268.5, 110, 170)
  expect color_at(tab, 62, 282).r > color_at(tab, 20, 282).r + 30
}

test "a tap opens a leak, which is marked in the roof until it's plugged" {
  set_time_limit(10m)
  tab = open_cave()
  expect tab.texts(css(".pace")) == ["New leaks are steady: stalactites"]
    and tab.is_disabled("Plug")

  tap(tab, 90, 150)
  tab.type("Drip rate", "9")
  point_at(tab, 300, 130)
  look(tab)
  expect tab.texts(css(".pace")) == ["This leak is pouring: mounds"]
  expect has_water(tab, 90.5, 44, 50)

  tab.click("Plug")
  look(tab)
  expect not has_water(tab, 90.5, 44, 50) and tab.is_disabled("Plug")
}

test "choosing a leak shows its pace" {
  tab = open_cave()
  tap(tab, 78, 40)
  expect tab.value("Drip rate") == "7"
}

test "a drag draws a ceiling, builds a ledge or cuts a stalagmite down" {
  set_time_limit(10m)
  tab = open_cave()
  tab.click("Ceiling")
  expect tab.is_visible("Drag to draw a new ceiling. A leak on a slope grows a curtain.")
  drag(tab, (380, 150), (430, 150))
  tab.click("Rock")
  drag(tab, (300, 180), (340, 180))
  tab.click("Chisel")
  drag(tab, (235, 205), (280, 205))
  point_at(tab, 30, 130)
  wait(1s)
  look(tab)
  expect not is_air(tab, 400, 130) and is_air(tab, 400, 170)
  expect not is_air(tab, 315, 177) and is_air(tab, 315, 160)
  expect is_air(tab, 254, 186) and not is_air(tab, 258, 218)
}

test "a browser without a GPU is told why there's no picture" {
  tab = open_tab("/")
  wait(50ms)
  expect tab.is_visible("This page needs WebGPU.")
}
