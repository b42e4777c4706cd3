// Steps that the page's tests share.
import test_tabs { BrowserTab, TestColor, becomes_true, css, open_blank_tab, open_tab, wait }
import ./rules/fjord { Summer, Tower }
import ./rules/players { Move, daring_plan }

// The tests run at four frames a second, since every frame has to be painted.
const frame_rate = 4
const frame_time = 1000 / frame_rate

pub fn open_on_first_card(browser: Str = "tab") -> BrowserTab {
  tab = open_tab("/", browser: browser)
  tab.set_frame_rate(frame_rate)
  tab.click("Roll the picture")
  tab
}

// Opens the page, and goes past the title and the first card.
pub fn start_afternoon(browser: Str = "tab") -> BrowserTab {
  tab = open_on_first_card(browser: browser)
  tab.click("Go on")
  tab
}

// A small window is quicker to paint.
pub fn start_small(browser: Str = "tab") -> BrowserTab {
  tab = start_afternoon(browser: browser)
  tab.resize(390, 700)
  tab
}

// Opens the page on a small phone, with this as what was saved.
pub fn open_with_saved(text: Str) -> BrowserTab {
  tab = open_blank_tab()
  tab.store(:local, "bests", text)
  tab.resize(320, 640)
  tab.visit("/")
  tab.set_frame_rate(frame_rate)
  tab
}

// The same, for someone who has played before, and then goes past the title and the first card.
pub fn start_summer(summer: Summer) -> BrowserTab {
  tab = open_with_saved(`{"first":{"caught":1,"shaves":3}}`)
  tab.click(css("#{summer.name}"))
  tab.click("Go on")
  tab
}

fn press_key_for(tab: BrowserTab, move: Move) {
  match move {
    :tip(tower) => tab.press("{Int(tower) + 1}")
    :lure(lure) => tab.press(lure.name.first_bytes(1))
    else => panic("no key makes that move")
  }
}

// Makes each move this many milliseconds from now, which has to be a multiple of 50. No card may
// come between them.
pub fn make_moves(tab: BrowserTab, moves: [(Int, Move)]) {
  var now = 0
  for (time, move) in moves {
    // The afternoon only moves on at a frame, so they come faster as the move nears.
    run_up = min(time - now, 2 * frame_time)
    wait(Duration.from_ms(time - now - run_up))
    tab.set_frame_rate(20)
    wait(Duration.from_ms(run_up))
    tab.set_frame_rate(frame_rate)
    press_key_for(tab, move)
    now = time
  }
}

// Tips each tower at the first frame after the last is under, so that no card comes between them.
pub fn tip_in_a_row(tab: BrowserTab, towers: [Tower]) {
  for tower in towers {
    press_key_for(tab, :tip(tower))
    wait(Duration.from_ms((tower.fall_time / frame_time + 1) * frame_time))
  }
}

// The ways in which a card can go.
pub type Dismissal = go_on | click_card | run_out

pub fn wait_for_card(tab: BrowserTab) { expect becomes_true(15s, () => tab.is_visible("Go on")) }

pub fn dismiss_card(tab: BrowserTab, how: Dismissal) {
  match how {
    :go_on => tab.click("Go on")
    :click_card => tab.click(css(".intertitle h2"))
    :run_out => expect becomes_true(3500ms, () => not tab.is_visible("Go on"))
  }
}

pub fn read_card(tab: BrowserTab, how: Dismissal = :go_on) {
  wait_for_card(tab)
  dismiss_card(tab, how)
}

// Tips these towers in front of him, and reads the card after each.
pub fn pose_with(tab: BrowserTab, towers: [Tower], last_card: Dismissal = :go_on) {
  for tower in towers {
    press_key_for(tab, :tip(tower))
    read_card(tab, how: if tower == towers.last() { last_card } else { :go_on })
  }
}

// Tips the towers that are left in a row, and returns as the premiere begins.
pub fn finish_with(tab: BrowserTab, towers: [Tower], last_card: Dismissal = :run_out) {
  tip_in_a_row(tab, towers)
  read_card(tab, how: last_card)
  expect tab.is_visible(css(".screen"))
}

// Makes these moves, reads the card that they bring, and finishes with the other towers.
pub fn reach_premiere(tab: BrowserTab, moves: [(Int, Move)]) {
  make_moves(tab, moves)
  read_card(tab)
  finish_with(tab, Tower.all.filter(tower => moves.all(it => it.1 != :tip(tower))))
}

// The Cathedral goes behind his back.
pub const cathedral_unseen: List<(Int, Move)> = [(0, :lure(:seal)), (3500, :tip(:cathedral))]

// Follows daring_plan, but flicks each pebble as soon as the last card has been read.
pub fn dare_on_page() -> BrowserTab {
  tab = start_summer(:second)
  for (second, lure, time, tower) in daring_plan {
    make_moves(tab, [(0, :lure(lure)), (time - 1000 * second, :tip(tower))])
    read_card(tab)
  }

  tab
}

pub fn skip_to_review(tab: BrowserTab) {
  tab.click("Skip to the review")
  wait(1s)  // A click would miss while the paper is still spinning in.
}

pub fn tower_notes(tab: BrowserTab) -> List<Text> { tab.texts(css(".towers small")) }

pub fn is_blue(color: TestColor) -> Bool { color.b > color.r + 30 }
