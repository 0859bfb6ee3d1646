import shading { vec2 }
import test_tabs { open_tab }
import ./colony/nest
import ./looking { brightness, color_of, draw_frame, open_world }

with test_tabs

test "the sky is over the meadow, and the nest is hollowed out of the soil" {
  set_time_limit(2m)
  tab = open_world()
  draw_frame(tab)

  (sky, meadow) = (color_of(tab, vec2(500, 20)), color_of(tab, vec2(40, 205)))
  (soil, tunnel) = (color_of(tab, vec2(800, 400)), color_of(tab, nest.tunnels[8].path[4]))
  expect sky.b > sky.r > sky.g
  expect meadow.g > meadow.r and meadow.g > meadow.b
  expect soil.r > soil.g > soil.b
  expect brightness(tunnel) < brightness(soil) - 20
}

test "a browser without WebGPU is told so" {
  expect open_tab("/").is_visible("This page needs WebGPU.")
}
