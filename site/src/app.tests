// Tests of the page as a whole. The other .tests files in this folder open it in a browser too.
import test_tabs { open_tab, wait }
import ./colony/nest
import ./looking { draw_frame, dye_near, open_world }
import ./rules/drops { Dye }

with test_tabs

test "the picture comes back after the GPU is lost" {
  set_time_limit(5m)
  tab = open_world()
  wait(200ms)
  tab.lose_gpu(missing_for: 3s)
  wait(2500ms)
  expect tab.is_visible("This page needs WebGPU.")
  wait(2s)
  draw_frame(tab)
  expect dye_near(tab, nest.chambers[7].center, 24) == Dye.gold
}

test "a browser without WebGPU is told so" {
  expect open_tab("/").is_visible("This page needs WebGPU.")
}
