// Tests of the page as a whole. The other .tests files in this folder open it in a browser too.
import shading { vec2 }
import test_tabs { becomes_true, css, open_tab, wait }
import ./colony/nest
import ./looking { click_at, draw_frame, dye_near, number_in, open_world, pixel_of }
import ./rules/drops { Dye }

with test_tabs

test "README.md's first visit goes as it says" {
  set_time_limit(20m)
  tab = open_world()
  wait(3s)
  tab.click("Blue syrup")
  click_at(tab, pixel_of(vec2(500, 180)))
  wait(1s)
  draw_frame(tab)
  expect dye_near(tab, vec2(500, 180), 6) == Dye.blue

  wait(9s)
  tab.click("Follow a drop")
  wait(200ms)
  expect tab.texts(css(".story p")) == ["One blue drop, 1 mouth so far", "Forager"]
  expect becomes_true(60s, () => tab.has_text(css(".mouths"), "Forager → Porter"))
  tab.press("escape")
  wait(4s)
  expect tab.count(css(".ant-card")) == 0 and tab.is_disabled("Show all")

  hungry = number_in(tab, ".hunger b")
  tab.click("Add a crowd")
  wait(1200ms)
  expect tab.count(css(".arrival")) == 1 and 230 <= number_in(tab, ".hunger b") - hungry <= 250
}

test "the picture comes back after the GPU is lost" {
  set_time_limit(5m)
  tab = open_world()
  wait(200ms)
  tab.lose_gpu(missing_for: 3s)
  wait(2500ms)
  expect tab.is_visible("This page needs WebGPU.")
  wait(2s)
  draw_frame(tab)
  expect dye_near(tab, nest.chambers[7].center, 24) == Dye.gold
}

test "a browser without WebGPU is told so" {
  expect open_tab("/").is_visible("This page needs WebGPU.")
}
