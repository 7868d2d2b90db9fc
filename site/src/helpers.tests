// Steps that the page tests share. Places in the tray are in its own millimeters.
import test_tabs { BrowserTab, TestColor, css, open_tab, wait }

pub fn open_level(number: Int) -> BrowserTab {
  tab = open_tab("/")
  tab.set_frame_rate(4)
  choose_level(tab, number)
  tab
}

pub fn choose_level(tab: BrowserTab, number: Int) {
  tab.click(css(".levels [role=tab]:nth-child({number})"))
}

pub fn tray_color(tab: BrowserTab, x: F64, y: F64) -> TestColor {
  wait(300ms)
  scale = tab.bounding_box(css("#tray")).width / 540.0
  tab.color_at(css("#tray"), x * scale, y * scale)
}

// Names a color roughly, as a person would.
pub fn hue(color: TestColor) -> Str {
  if min(color.r, min(color.g, color.b)) > 160 and color.g >= color.r { return "white" }
  if color.r < 110 { return "water" }
  if color.b > color.r { return "iris" }
  if color.g > color.b + 50 { "sunny" } else { "coral" }
}
