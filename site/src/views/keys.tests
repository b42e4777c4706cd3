import test_tabs { css, open_tab, wait }
import ../scene/orbit { Orbit }
import ../visitor { is_blue, open_on_first_card, start_afternoon, tower_notes }

with test_tabs

test "the keys flick pebbles and tip towers" {
  set_time_limit(120s)
  tab = start_afternoon()
  tab.press("b")
  wait(3500ms)
  expect tab.is_visible("He is filming the bell.")
  tab.press("1")
  expect tower_notes(tab)[..2] == ["falling…", "takes 2.8 s"]
}

test "behind the opening card a tower's key does nothing, and a lure's puts the card away" {
  set_time_limit(120s)
  tab = open_on_first_card()
  tab.press("7")
  expect tab.is_visible("You are the ice.") and tower_notes(tab)[6] == "in shot, takes 2.0 s"
  tab.press("s")
  expect not tab.is_visible("You are the ice.")
  wait(4s)
  expect tab.is_visible("He is filming the seal.")
}

test "W flicks at the open water, on whichever side of the boat the player has circled to" {
  set_time_limit(120s)
  tab = start_afternoon()
  (presses, goal) = each((0, "rotate(162)"), (10, "rotate(-110)"))
  for _ in 0..presses { tab.press("left") }
  tab.press("w")
  wait(1500ms)
  expect tab.texts(css(".lookout p")) == ["He is filming you.", "Turns to a ripple in 0.4 s"]
  expect tab.attribute(css(".goal"), "transform") == goal
}

test "minus and plus zoom out, and in again" {
  set_time_limit(120s)
  tab = start_afternoon()
  is_spire_there = ["-", "+"].map(key => {
    for _ in 0..3 { tab.press(key) }
    wait(500ms)
    is_blue(tab.color_at(css(".stage"), 716, 120))
  })

  expect is_spire_there == [false, true]
}

test "the keys in the help can turn him to everything that a click can" {
  set_time_limit(120s)
  tab = start_afternoon()
  tab.resize(390, 700)
  var subjects = List<Text>()
  for command in commands.filter(it => it.id is not :tip(_) and it.id is not :circle(_, _, _)) {
    tab.press(command.keys)
    wait(3500ms)
    subjects += tab.texts(css(".lookout [role=status]"))
  }

  expect subjects
    == Lure.all.map(lure => "He is filming the {lure.name}.") + ["He is filming a ripple."]
}

fn view_after_holding(order: Order) -> Orbit {
  var orbit = Orbit()
  if order is :circle(across, down, scale) {
    for _ in 0..20 { orbit.follow(across, down, scale) }
  }

  orbit
}

test "whichever way a drag or a pinch takes the view, a key takes it as far" {
  for gesture in [
    Order.circle(25, 0, 1), :circle(-25, 0, 1), :circle(0, 99, 1), :circle(0, -99, 1),
    :circle(0, 0, 2), :circle(0, 0, 0.5),
  ] {
    expect commands.any(it => view_after_holding(it.id) == view_after_holding(gesture))
  }
}

test "the afternoon waits while the help is open, or the tab is hidden" {
  set_time_limit(120s)
  tab = start_afternoon()
  tab.press("g")
  wait(3500ms)
  before = tab.texts(css(".lookout p"))
  tab.click("How to play")
  tab.press("1")
  wait(8s)
  tab.press("escape")
  expect tab.texts(css(".lookout p")) == before and tab.count(css(".out_of_shot")) == 7

  tab.hide()
  wait(1m)
  tab.show()
  wait(500ms)
  expect tab.is_visible("He is filming the gull.") and tab.texts(css(".lookout p")) != before
}

test "the keys do nothing behind the title" {
  set_time_limit(120s)
  tab = open_tab("/")
  tab.set_frame_rate(4)
  tab.set_reduced_motion(true)
  wait(500ms)
  spire = tab.color_at(css(".stage"), 720, 200)
  for key in ["s", "4"] { tab.press(key) }
  wait(5s)
  expect is_blue(spire) and tab.color_at(css(".stage"), 720, 200) == spire
}
