import test_tabs { BrowserTab, TestColor, css, open_blank_tab, open_tab, wait }

with test_tabs

const canvas = css("canvas")

fn open_beach() -> BrowserTab {
  tab = open_blank_tab()
  tab.add_gpu()
  tab.resize(800, 600)
  tab.set_frame_rate(10)
  tab.visit("/")
  wait(300ms)
  tab
}

fn is_sea(color: TestColor) -> Bool { color.b > color.r + 30 and color.g > color.r + 30 }

fn is_sand(color: TestColor) -> Bool {
  color.r > color.g > color.b > 140 and color.r > color.b + 30
}

test "the sea is above the sand" {
  tab = open_beach()
  expect is_sea(tab.color_at(canvas, 400, 5))
  expect is_sand(tab.color_at(canvas, 400, 400))
}

test "a browser with no GPU is told what it needs" {
  tab = open_tab("/")
  expect tab.is_visible("This beach needs a browser that has WebGPU.")
}
