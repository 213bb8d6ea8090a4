import ./samples { for_two }

test "only what's used is listed, and identical pieces are numbered" {
  kitchen = cookware.parse("3 bowls, 1 l\nsaucepan, 1.5 l\nbaking tray, 1 l")
  body =
    "serve\n  whisk: 2 eggs\n  mash: chop: 1 apple\n  roast at 200 C for 9 min: slice: 1 potato"
  equipment = Equipment(kitchen, [plan.make(for_two(body), kitchen, 2)])
  expect equipment.list().sorted()
    == ["2 bowls (1 l)", "baking tray (1 l)", "knife and board", "masher", "whisk"]
  expect equipment.name(1) == "the second bowl"
  expect equipment.location(4) == "on the baking tray"
}
