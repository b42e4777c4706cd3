import test_tabs { BrowserTab, becomes_true, css, open_tab, wait }
import ./rules/fjord { Tower }
import ./visitor {
  Dismissal, dismiss_card, finish_with, make_moves, open_with_saved, skip_to_review,
  start_afternoon, start_summer, tip_in_a_row, wait_for_card,
}

with test_tabs

fn summers(tab: BrowserTab) -> List<Text> { tab.texts(css(".summers button")) }

fn is_first_visit(tab: BrowserTab) -> Bool {
  tab.is_visible("Roll the picture") and summers(tab) == [] and not tab.screen().contains("Best")
}

fn reload(tab: BrowserTab) {
  tab.reload()
  tab.set_frame_rate(4)
}

const all_caught: List<Text> = ["First summer Best: 7 caught, 0 close shaves", "Second summer"]

test "a best is recorded as the premiere begins, and not before, and survives a reload" {
  set_time_limit(300s)
  last_card = each(Dismissal.go_on, :run_out)
  tab = start_afternoon()
  tab.resize(320, 640)
  tab.press("1")
  wait(3s)
  reload(tab)
  expect is_first_visit(tab)

  tab.click("Roll the picture")
  tab.click("Go on")
  tip_in_a_row(tab, Tower.all)
  wait_for_card(tab)
  expect tab.stored(:local, "bests") is none
  dismiss_card(tab, last_card)
  expect tab.is_visible("That winter, the premiere. You attend, in disguise.")
  reload(tab)
  expect summers(tab) == all_caught and tab.is_focused(css("#first"))
  expect not tab.overflows_horizontally(css("html, .summers button"))
  tab.click(css("#second"))
  expect tab.texts(css(".intertitle .ornate"))
    == ["Next summer. Mr. Pym has had an idea while shaving."]
}

test "if what's saved can't be read, it's a first visit" {
  set_time_limit(120s)
  tab = open_with_saved(
    each(
      "",
      "null",
      "[]",
      `{"first":7}`,
      `{"first":{"caught":0}}`,
      `{"first":{"caught":0,"shaves":8}}`,
    )
  )
  expect is_first_visit(tab)
}

test "after nonsense the page can be played, and saves a best" {
  set_time_limit(300s)
  tab = open_with_saved("nonsense")
  expect is_first_visit(tab)
  tab.click("Roll the picture")
  tab.click("Go on")
  finish_with(tab, Tower.all)
  reload(tab)
  expect summers(tab) == all_caught
}

test "if nothing can be saved, bests last until the page closes, and a tie is no new best" {
  set_time_limit(300s)
  tab = start_afternoon()
  tab.resize(320, 640)
  tab.set_storage_full(true)
  for is_new in [true, false] {
    finish_with(tab, Tower.all)
    skip_to_review(tab)
    expect summers(tab) == all_caught and tab.is_visible("A new best!") == is_new
    tab.click("Another afternoon")
    expect tab.is_visible("You are the ice.")
    tab.click("Go on")
  }

  reload(tab)
  expect is_first_visit(tab)
}

test "the second summer has its own best, and another afternoon repeats it" {
  set_time_limit(300s)
  tab = start_summer(:second)
  finish_with(tab, Tower.all)
  skip_to_review(tab)
  expect tab.is_visible("A new best!")
    and summers(tab) == [
      "First summer Best: 1 caught, 3 close shaves",
      "Second summer Best: 7 caught, 0 close shaves",
    ]
  (button, card) = each(("Another afternoon", "Next summer."), (css("#first"), "You are the ice."))
  tab.click(button)
  expect tab.is_visible(card)
}

test "a tab that missed a better result doesn't claim a new best, or spoil that one" {
  set_time_limit(300s)
  tab = start_afternoon()
  tab.resize(320, 640)
  tab.store(:local, "bests", `{"first":{"caught":0,"shaves":0}}`, is_heard: false)
  finish_with(tab, Tower.all)
  skip_to_review(tab)
  expected: List<Text> = ["First summer Best: 0 caught, 0 close shaves", "Second summer"]
  expect summers(tab) == expected and not tab.is_visible("A new best!")
  reload(tab)
  expect summers(tab) == expected
}

test "two tabs that finish together keep both results, and a best outlasts spoiled storage" {
  set_time_limit(300s)
  first = open_with_saved(`{"second":{"caught":7,"shaves":0}}`)
  second = open_tab("/")
  second.resize(320, 640)
  second.set_frame_rate(4)
  for (tab, button) in [(first, "#first"), (second, "#second")] {
    tab.click(css(button))
    tab.click("Go on")
  }

  // The second tab gets Little Olaf past him, and then the Wardrobe, just ahead of Olaf's wave.
  // That swings the mirror across the Wardrobe's place, but has misted it, so it's no close shave.
  second.press("g")
  wait(3500ms)
  for tower in Tower.all.reversed() {
    make_moves(first, [(0, :tip(tower))])
    tip_in_a_row(second, [tower])
  }

  expect becomes_true(20s, () => [first, second].all(tab => tab.is_visible(css(".screen"))))
  expected: List<Text> = [
    "First summer Best: 7 caught, 0 close shaves",
    "Second summer Best: 5 caught, 0 close shaves",
  ]
  reload(second)
  expect summers(second) == expected

  first.store(:local, "bests", "nonsense")
  skip_to_review(first)
  expect summers(first) == expected
}

test "the title hears of another tab's best, and mends a save that has lost a better one" {
  set_time_limit(120s)
  tab = open_with_saved(`{"first":{"caught":0,"shaves":0}}`)
  tab.store(:local, "bests", `{"first":{"caught":1,"shaves":4},"second":{"caught":2,"shaves":5}}`)
  expected: List<Text> = [
    "First summer Best: 0 caught, 0 close shaves",
    "Second summer Best: 2 caught, 5 close shaves",
  ]
  expect summers(tab) == expected
  reload(tab)
  expect summers(tab) == expected
}

test "what's spoiled or cleared while the page is open stays so" {
  set_time_limit(120s)
  tab = open_with_saved(`{"first":{"caught":0,"shaves":0}}`)
  tab.store(:local, "bests", each(some("nonsense"), none))
  reload(tab)
  expect is_first_visit(tab)
}
