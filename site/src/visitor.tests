// Steps that the page's tests share.
import test_tabs { BrowserTab, TestColor, becomes_true, css, open_blank_tab, open_tab, wait }
import ./rules/fjord { Summer, Tower }

// Opens the page, and goes past the title and the first card.
pub fn start_afternoon(browser: Str = "tab") -> BrowserTab {
  tab = open_tab("/", browser: browser)
  tab.set_frame_rate(4)
  tab.click("Roll the picture")
  tab.click("Go on")
  tab
}

// Opens the page on a small phone, with this as what was saved.
pub fn open_with_saved(text: Str) -> BrowserTab {
  tab = open_blank_tab()
  tab.store(:local, "bests", text)
  tab.resize(320, 640)
  tab.visit("/")
  tab.set_frame_rate(4)
  tab
}

// The same, for someone who has played before, and then goes past the title and the first card.
pub fn start_summer(summer: Summer) -> BrowserTab {
  tab = open_with_saved(`{"first":{"caught":1,"shaves":3}}`)
  tab.click(css("#{summer.name}"))
  tab.click("Go on")
  tab
}

// Tips these towers, each as soon as the last is under, and waits for the premiere.
pub fn finish_with(tab: BrowserTab, towers: [Tower]) {
  for tower in towers {
    tab.press("{Int(tower) + 1}")
    wait(Duration.from_ms(tower.fall_time + 300))
  }

  expect becomes_true(20s, () => tab.is_visible(css(".screen")))
}

pub fn tower_notes(tab: BrowserTab) -> List<Text> { tab.texts(css(".towers small")) }

pub fn is_blue(color: TestColor) -> Bool { color.b > color.r + 30 }
