import test_tabs { open_tab }
import ./looking { brightness, color_at, open_town }

with test_tabs

const first_town = Town(1)

test "the river is blue, and the fields are dark" {
  tab = open_town()
  river = color_at(tab, first_town.water[24].from)
  field = color_at(tab, vec2(200, 340))
  expect river.b > river.r + 30 and field.b < river.b - 20 and brightness(field) > 20
}

test "a browser without a GPU is told so" {
  expect open_tab("/").is_visible("This page needs WebGPU.")
}
