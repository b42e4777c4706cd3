import test_tabs { becomes_true, css, open_tab, wait }
import ./rules/fjord { Summer }
import ./visitor { start_afternoon, start_summer, tower_notes }

with test_tabs

test "the picture opens on its title, and a card that goes by itself" {
  set_time_limit(120s)
  tab = open_tab("/")
  tab.set_frame_rate(4)
  expect tab.texts(css("h1")) == ["The Glacier Won’t Pose"]
  tab.click("Roll the picture")
  expect tab.is_visible("You are the ice.")
  wait(4s)
  expect not tab.is_visible("You are the ice.")
  expect tab.texts(css(".lures small")) == ["buys 6.0 s", "buys 6.0 s", "buys 7.0 s"]
  expect tab.count(css(".in_shot")) == 7
}

test "a tower that goes while he films the seal is unseen, and makes him suspicious" {
  set_time_limit(120s)
  tab = start_afternoon()
  expect tower_notes(tab)[3] == "in shot, takes 4.2 s"
  tab.click(css("#seal"))
  wait(3500ms)
  expect tower_notes(tab)[3] == "takes 4.2 s"
  tab.click(css("#cathedral"))
  tab.click(css("#olaf"))
  expect tower_notes(tab)[3..] == ["falling…", "takes 3.3 s", "takes 2.6 s", "takes 2.0 s"]
  expect becomes_true(15s, () => tab.is_visible("He could have sworn there were seven."))
  expect tower_notes(tab)[3] == "unseen" and tab.count(css(".lookout .tower")) == 6
  expect tab.texts(css(".lures small")) == ["buys 5.7 s", "buys 5.7 s", "buys 5.7 s"]
}

test "a tower that goes in front of him is filmed" {
  set_time_limit(120s)
  tab = start_afternoon()
  tab.double_click(css("#olaf"))
  expect becomes_true(9s, () => tab.is_visible("“Little Olaf! I got it! I GOT it!”"))
  expect tower_notes(tab)[6] == "filmed!"
}

test "a tower that goes under just before he looks is a close shave" {
  set_time_limit(120s)
  tab = start_afternoon()
  tab.resize(320, 640)
  tab.press("s")
  wait(8s)
  tab.press("7")
  wait(2500ms)
  expect tower_notes(tab)[6] == "unseen"
  wait(250ms)
  expect tower_notes(tab)[6] == "close shave"
  expect not tab.overflows_horizontally(css("html, footer button"))
}

test "the dial shows where he looks, and where he's about to, before he moves" {
  set_time_limit(120s)
  tab = start_afternoon()
  expect tab.texts(css(".lookout p")) == ["He is filming you.", "Only a pebble will move him."]
  tab.click(css("#seal"))
  wait(1500ms)
  expect tab.count(css(".alarmed")) == 1
  expect tab.attribute(css(".gaze"), "transform") == "rotate(0)"
  expect tab.attribute(css(".goal"), "transform") == "rotate(125)"
  wait(2s)
  expect tab.count(css(".alarmed")) == 0 and tab.count(css(".goal")) == 0
  expect tab.attribute(css(".gaze"), "transform") == "rotate(125)"
  expect tab.is_visible("He is filming the seal.")
}

test "while a wave spins him, the dial still marks the seal that he's turning to" {
  set_time_limit(120s)
  tab = start_afternoon()
  tab.click(css("#olaf"))
  wait(4500ms)
  tab.click(css("#seal"))
  wait(1250ms)
  expect tab.texts(css(".lookout p")) == ["He is going round!", "Turns to the seal in 0.7 s"]
  expect tab.count(css(".goal")) == 2 and tab.count(css(".goal[transform='rotate(125)']")) == 2
}

test "the dial, the buttons and the help show the mirror, in the second summer alone" {
  set_time_limit(120s)
  summer = each(Summer.all)
  tab = start_summer(summer)
  buttons = tab.bounding_boxes(css("footer button"))
  tab.press("s")
  wait(1500ms)
  marks = [".mirror[transform='rotate(180)']", ".mirror-goal[transform='rotate(305)']"]
  expect marks.all(it => tab.count(css(it)) == if summer == :second { 1 } else { 0 })

  wait(2500ms)
  sign = if summer == :second { "in the mirror, " } else { "" }
  expect tower_notes(tab)[..3] == ["{sign}takes 2.2 s", "{sign}takes 2.8 s", "takes 3.6 s"]
  expect tab.count(css(".mirror[transform='rotate(305)']")) == if summer == :second { 1 } else { 0 }
  expect tab.bounding_boxes(css("footer button")) == buttons

  tab.click("How to play")
  expect tab.bounding_box(css("dialog h2")).y > 0
  expect tab.screen().contains("mirror") == (summer == :second)
  expect tab.screen().contains("close shave")
    and not tab.overflows_horizontally(css("html, dialog"))
}

test "the dial and the buttons show the mist, which waits behind the help" {
  set_time_limit(120s)
  tab = start_summer(:second)
  buttons = tab.bounding_boxes(css("footer button"))
  tab.press("s")
  wait(4s)
  tab.press("7")  // His wave mists the mirror from 8,592 until 13,592 ms.
  wait(4250ms)
  expect tab.count(css(".mirror.misted")) == 0 and tower_notes(tab)[0].starts_with("in the mirror")

  wait(3750ms)
  tab.click("How to play")
  expect tab.screen().contains("A wave mists it for five seconds")
  wait(10s)
  tab.click("Carry on")
  expect tab.count(css(".mirror.misted")) == 1
  sign = "in the misted mirror, "
  expect tower_notes(tab)[..3] == ["{sign}takes 2.2 s", "{sign}takes 2.8 s", "takes 3.6 s"]
  expect tab.bounding_boxes(css("footer button")) == buttons

  wait(1250ms)
  expect tab.count(css(".mirror.misted")) == 1
  wait(1s)
  expect tab.count(css(".mirror")) == 1 and tab.count(css(".mirror.misted")) == 0
}

test "the piano can be turned off, and on again" {
  set_time_limit(120s)
  tab = start_afternoon()
  tab.click("Piano")
  expect tab.attribute("Piano", "aria-pressed") == "false"
  tab.click("Piano")
  wait(1s)
  expect tab.attribute("Piano", "aria-pressed") == "true"
}

test "on a phone, upright or sideways, the picture and every control fit" {
  set_time_limit(120s)
  tab = start_afternoon()
  (width, height) = each((360, 700), (800, 360))
  tab.resize(width, height)
  expect not tab.overflows_horizontally(css("html, footer button"))
  expect tab.bounding_box(css(".stage")).height > F64(height) / 2
  expect tab.bounding_boxes(css("button")).all(box => box.y + box.height <= F64(height))
}

test "on a small phone held sideways, the corner's buttons leave an intertitle's words clear" {
  set_time_limit(120s)
  tab = open_tab("/")
  tab.resize(568, 320)
  tab.click("Roll the picture")
  expect not tab.bounding_box(css(".intertitle h2")).overlaps(tab.bounding_box(css(".corner")))
}

test "in any window, an intertitle's words and button are whole and clear, and nothing spills" {
  set_time_limit(120s)
  tab = open_tab("/")
  tab.click("Roll the picture")
  var cramped = List<(Int, Int)>()
  for short in [320, 360, 412, 600] {
    for long in [480, 568, 667, 915] {
      for (width, height) in [(short, long), (long, short)] {
        tab.resize(width, height)
        (picture, corner) = (tab.bounding_box(css(".picture")), tab.bounding_box(css(".corner")))
        is_clear = tab.bounding_boxes(css(".intertitle :is(h2, p, button)")).all(box => {
          box.y >= 0 and box.y + box.height <= picture.height and not box.overlaps(corner)
        })

        if not is_clear or tab.overflows_horizontally(css("html")) { cramped.push((width, height)) }
      }
    }
  }

  expect cramped == []
}

test "random clicks and keys don't break it" {
  set_time_limit(300s)
  start_afternoon().run_random_steps(30)
}
