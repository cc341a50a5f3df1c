import test_tabs { open_tab, role }
import ./looking { brightness, color_of, colors_around, corner, develop, is_near, open_map }
import ./town/town { Town }

with test_tabs

test "the island has water, streets, bridges, houses, shops and trees" {
  set_time_limit(2m)
  tab = open_map()
  develop(tab)
  built = Town()

  sea = color_of(tab, corner(0, 0))
  expect sea.b > sea.r + 40 and sea.g > sea.r + 40
  expect colors_around(tab, corner(3, 0), 2).count(it => is_near(it, 0x33385a)) > 15
  bridge = corner(12, 1).mix(corner(13, 1), 0.5)
  expect colors_around(tab, bridge, 2).any(it => is_near(it, 0x33385a))

  (house, shop) = (built.homes[0], built.shops[0])
  roof = color_of(tab, house.doorstep + house.inward * 6)
  expect brightness(roof) > 190 and roof.r > roof.g - 8
  awning = colors_around(tab, shop.doorstep + shop.inward * 4, 2)
  expect awning.any(it => it.g > it.r + 30)

  market = corner(7, 5).mix(corner(8, 6), 0.5)
  tree = color_of(tab, market)
  expect tree.g > tree.r + 20 and tree.g > tree.b + 20
}

test "a browser with no GPU is told why there's no map" {
  expect open_tab("/").texts(role(:alert)) == ["The map needs a browser with WebGPU."]
}
