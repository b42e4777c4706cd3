// What the tests of the premiere read from the page.
import test_tabs { BrowserTab, css, wait }
import ../visitor { is_blue }

pub fn captions(tab: BrowserTab) -> List<Text> { tab.texts(css(".caption")) }

// The ovations from now until the review, in order.
pub fn ovations_until_review(tab: BrowserTab) -> List<Text> {
  var ovations = List<Text>()
  for _ in 0..400 {
    if tab.is_visible(css("article")) { break }
    for words in tab.texts(css(".ovation")) {
      if ovations.last() != words { ovations.push(words) }
    }

    wait(500ms)
  }

  ovations
}

// Whether the screen is blue just above the waterline, at the Needle and at the Cathedral.
pub fn blue_on_screen(tab: BrowserTab) -> List<Bool> {
  box = tab.bounding_box(css(".screen"))
  [0.11, 0.5].map(
    across => is_blue(tab.color_at(css(".screen"), box.width * across, box.height * 0.55))
  )
}

// How many of the pixels are blue, in a line across the foot of the towers in the mirror.
pub fn blue_in_mirror(tab: BrowserTab) -> Int {
  height = tab.bounding_box(css(".screen")).height
  List
    .filled_by(64, step => tab.color_at(css(".screen"), 2 * F64(step), height * 0.8))
    .count(is_blue)
}
