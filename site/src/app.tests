import test_tabs { open_tab }
import ./looking { brightness, color_at, open_town }

with test_tabs

test "the river is blue, and the fields are dark" {
  (tab, town) = (open_town(), Town(1))
  river = color_at(tab, town.water[24].from)
  field = color_at(tab, vec2(200, 340))
  expect river.b > river.r + 30 and field.b < river.b - 20 and brightness(field) > 20
}

test "a browser without a GPU is told so" {
  expect open_tab("/").is_visible("This page needs WebGPU.")
}

test "roofs, monuments and trees stand out from the yards" {
  (tab, town) = (open_town(), Town(1))
  for house in town.houses[..10] {
    roof = color_at(tab, house.plot.center)
    expect roof.b > 75 and roof.b > roof.r
  }

  hall = town.fixtures.last_where(fixture => fixture.form == :hall) else panic("no castle")
  expect color_at(tab, hall.plot.to_world(vec2(-6, -3))).r > 120
  for tree in town.fixtures.filter(fixture => fixture.plot.center.length() < 250)[..5] {
    leaves = color_at(tab, tree.plot.center)
    expect leaves.g > leaves.b and leaves.g > leaves.r + 10
  }
}
