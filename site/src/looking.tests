// Helpers for the tests that open the page and look at it. The window is half the world's size, so
// a place in the world is easy to find in the picture.
import shading { Vec2 }
import test_tabs { BrowserTab, TestColor, css, open_blank_tab, wait }

pub fn open_world() -> BrowserTab {
  tab = open_blank_tab()
  tab.add_gpu()
  tab.resize(800, 500)
  tab.set_frame_rate(10)
  tab.set_gpu_drawing(false)
  tab.visit("/")
  tab
}

// Drawing is slow in a test, so it's only turned on for the frames that are looked at.
pub fn draw_frame(tab: BrowserTab) {
  tab.set_gpu_drawing(true)
  wait(200ms)
}

pub fn color_of(tab: BrowserTab, at: Vec2) -> TestColor {
  tab.color_at(css("canvas"), F64(at.x) / 2, F64(at.y) / 2)
}

pub fn brightness(color: TestColor) -> Int { max(color.r, max(color.g, color.b)) }
