// Steps that the page's tests share.
import test_tabs { BrowserTab, TestColor, css, open_tab }

// Opens the page, and goes past the title and the first card.
pub fn start_afternoon() -> BrowserTab {
  tab = open_tab("/")
  tab.set_frame_rate(4)
  tab.click("Roll the picture")
  tab.click("Go on")
  tab
}

pub fn tower_notes(tab: BrowserTab) -> List<Text> { tab.texts(css(".towers small")) }

pub fn is_blue(color: TestColor) -> Bool { color.b > color.r + 30 }
