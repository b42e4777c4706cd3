// Every premiere opens in the same way, whatever came before it.
import random
import test_tabs { BrowserTab, becomes_true, css, wait }
import ../rules/fjord { Tower }
import ../visitor {
  Dismissal, cathedral_unseen, finish_with, pose_with, reach_premiere, start_small,
}
import ./spectator { blue_on_screen, captions, ovations_until_review }

with test_tabs

fn start_another(tab: BrowserTab) {
  tab.click("Skip to the review")
  tab.click("Another afternoon")
  tab.click("Go on")
}

const title_caption = "That winter, the premiere. You attend, in disguise."

fn expect_title(tab: BrowserTab) {
  expect captions(tab) == [title_caption] and tab.value("Wind the film") == "0"
  expect tab.texts(css(".projector button")) == ["Pause", "Skip to the review"]
  expect tab.count(css("article")) == 0 and blue_on_screen(tab) == [false, false]
}

// The title stays for four seconds, and then the film runs by itself from its first instant.
fn expect_proper_opening(tab: BrowserTab) {
  expect_title(tab)
  wait(3750ms)
  expect_title(tab)
  wait(250ms)
  expect captions(tab) != [title_caption] and tab.value("Wind the film") == "0"
  wait(1s)
  expect tab.value("Wind the film") != "0" and blue_on_screen(tab) == [true, true]
}

test "the second and third premieres open as the first does" {
  set_time_limit(300s)
  tab = start_small()
  for last_card in [Dismissal.go_on, :go_on, :click_card] {
    pose_with(tab, Tower.all, last_card: last_card)
    expect_proper_opening(tab)
    start_another(tab)
  }
}

test "a longer second afternoon is shown from its start, with every tower before the review" {
  set_time_limit(300s)
  tab = start_small()
  pose_with(tab, Tower.all)
  start_another(tab)
  wait(20s)
  pose_with(tab, Tower.all)
  expect_proper_opening(tab)
  expect captions(tab) == ["The glacier. Any moment now."]
  expect ovations_until_review(tab)
    == [
      "The Needle", "The Bishop", "The Organ", "The Cathedral", "The Dowager", "The Wardrobe",
      "Little Olaf",
    ].map(tower => "{tower} falls! Wild applause!")
  expect tab.texts(css(".score")) == ["7 of 7 towers caught on film"]
}

test "a shorter second afternoon gets its premiere" {
  set_time_limit(300s)
  tab = start_small()
  wait(20s)
  pose_with(tab, Tower.all)
  start_another(tab)
  pose_with(tab, Tower.all)
  expect_proper_opening(tab)
}

test "a pause at one premiere doesn't hold up the next" {
  set_time_limit(300s)
  tab = start_small()
  pose_with(tab, Tower.all)
  tab.click("Pause")
  start_another(tab)
  wait(20s)
  pose_with(tab, Tower.all)
  expect_proper_opening(tab)
}

test "a second premiere opens properly when its last intertitle runs out" {
  set_time_limit(300s)
  tab = start_small()
  pose_with(tab, Tower.all)
  start_another(tab)
  pose_with(tab, Tower.all, last_card: :run_out)
  expect_proper_opening(tab)
}

// Works the projector at random, and ends at the review, with the film paused or not.
fn meddle(tab: BrowserTab, seed: u64, ends_paused: Bool) {
  var dice = random.new(seed)
  for _ in 0..6 {
    match dice.below(4) {
      0 => tab.click(css(".projector button:first-child"))
      1 => tab.type("Wind the film", "{dice.below(201)}")
      2 => wait(250ms * dice.below(20))
      else => {
        tab.type("Wind the film", "200")
        tab.click("▸ Little Olaf")
      }
    }
  }

  tab.type("Wind the film", "199")
  if tab.is_visible("Play") { tab.click("Play") }
  if ends_paused {
    tab.click("Pause")
    tab.click("Skip to the review")
  }

  expect becomes_true(2s, () => tab.is_visible("Another afternoon"))
  wait(1s)  // A click would miss while the paper is still spinning in.
}

// The words, the winder and the picture, twice a second, through the title and the first falls.
fn opening_of_premiere(tab: BrowserTab) -> List<(Text, Text, List<Bool>)> {
  var seen = List<(Text, Text, List<Bool>)>()
  for _ in 0..20 {
    seen.push((tab.screen(), tab.value("Wind the film"), blue_on_screen(tab)))
    wait(500ms)
  }

  seen
}

test "whatever came before, and however the last card goes, a premiere opens as on a fresh page" {
  set_time_limit(300s)
  last_card = each(Dismissal.all)
  fresh = start_small(browser: "another")
  finish_with(fresh, Tower.all)
  expect_title(fresh)
  expected = opening_of_premiere(fresh)
  fresh.close()

  tab = start_small()
  reach_premiere(tab, cathedral_unseen)
  for round, ends_paused in [true, false] {
    meddle(tab, u64(2 * Int(last_card) + round), ends_paused)
    tab.click("Another afternoon")
    tab.click("Go on")
    finish_with(tab, Tower.all, last_card: last_card)
    expect opening_of_premiere(tab) == expected
  }
}
