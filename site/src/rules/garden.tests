import json
import ./care { Feed, Sun }
import ./nursery { young_tree }

fn reloaded(garden: Garden) -> Garden {
  json.try_decode<Garden>(json.encode(garden)) else panic("a saved garden didn't read back")
}

test "a preview comes true, even if the tree is saved and loaded every season" {
  var garden = Garden(young_tree(2))
  garden.care = Care { sun: each(Sun.all), feed: each(Feed.all) }
  plan = each(Plan.wait, Plan.cut(1), Plan.cut(16), Plan.wire(14, -30))
  preview = garden.preview(plan)
  garden.carry_out(plan)
  for tree in preview {
    expect garden.tree == tree
    garden = reloaded(garden)
    garden.pass_seasons(1)
  }
}

test "other care brings another future" {
  var garden = Garden(young_tree(2))
  preview = garden.preview(:wait)
  garden.care = each(Care { sun: :left }, Care { feed: :rich })
  garden.pass_seasons(horizon)
  expect garden.tree != preview[horizon]
}
