// The mirror in the corner of his film, clear and misted.
import test_tabs { BrowserTab, TestColor, css, wait }
import ../rules/fjord { Summer }
import ../visitor { dare_on_page, is_blue, reach_premiere, start_summer }
import ./spectator { blue_in_mirror, blue_on_screen, captions }

with test_tabs

test "the second summer's film has the Needle falling in the mirror, and the first has no mirror" {
  set_time_limit(300s)
  summer = each(Summer.all)
  tab = start_summer(summer)
  reach_premiere(tab, [(0, :lure(:seal)), (4000, :tip(:needle))])
  tab.click("Pause")

  // A notch of the winder is about a quarter of a second.
  tab.type("Wind the film", "24")
  wait(500ms)
  expect blue_on_screen(tab) == [false, false]
  if summer == :second {
    expect captions(tab) == ["The Needle falls! Wild applause!"] and blue_in_mirror(tab) >= 4
  } else {
    expect captions(tab) == ["A dry seal, on placid water."] and blue_in_mirror(tab) == 0
  }

  expect tab.screen().contains("mirror") == (summer == :second)
}

// The colors on three lines across the mirror's glass.
fn glass_colors(tab: BrowserTab) -> List<TestColor> {
  wait(500ms)  // A canvas may be painted one frame after the words change.
  height = tab.bounding_box(css(".screen")).height
  [0.65, 0.8, 0.9].flat_map(down => {
    List.filled_by(38, step => tab.color_at(css(".screen"), 10 + 3 * F64(step), height * down))
  })
}

// Whether most of them are the mist's own gray, and none is blue.
fn is_fogged(colors: [TestColor]) -> Bool {
  colors.count(it => (it.r, it.g, it.b) == (142, 142, 142)) > colors.size / 2
    and not colors.any(is_blue)
}

test "the film's mirror is misted however it's wound, and its drops stop for a pause" {
  set_time_limit(300s)
  tab = start_summer(:second)
  reach_premiere(tab, [(0, :lure(:seal)), (4000, :tip(:olaf))])
  tab.click("Pause")

  // A notch of the winder is about a fifth of a second, so these are near 12, 8.5, 15 and 12 s.
  wound = [60, 42, 75, 60].map(notch => {
    tab.type("Wind the film", "{notch}")
    glass_colors(tab)
  })

  expect wound.map(colors => is_fogged(colors)) == [true, false, false, true]
  expect wound[1].any(is_blue) and wound[0].any(it => it.r > 230) and wound[3] == wound[0]
  expect captions(tab) == ["The seal, inexplicably drenched."]
  wait(10s)
  expect glass_colors(tab) == wound[0]

  tab.click("Play")
  running = glass_colors(tab)
  expect is_fogged(running) and running != wound[0]
}

test "a film can end with the mirror misted, and another afternoon begins with it clear" {
  set_time_limit(300s)
  tab = dare_on_page()
  tab.click("Skip to the review")
  expect is_fogged(glass_colors(tab))
  wait(500ms)  // A click would miss while the paper is still spinning in.
  tab.click("Another afternoon")
  tab.click("Go on")
  expect tab.count(css(".mirror")) == 1 and tab.count(css(".mirror.misted")) == 0
}
