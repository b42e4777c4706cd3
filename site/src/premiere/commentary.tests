import extra/space/integer
import ../rules/compass { Spot, sweep_between }
import ../rules/lookout { what_he_is_doing }
import ../rules/players {
  Move, about_to_feint, after_flick_at_seal, after_posing_with, begun, dead_ahead, distract, make,
  olaf_tipped_at, play, run_to, scripted,
}
import ../scene/world
import ../solid/camera { pixel }

fn captions_of(film: Afternoon) -> List<Text> {
  var captions = List<Text>()
  for time in 0..film.now by 100 {
    words = caption(film, time)
    if words != "…" and captions.last() != words { captions.push(words) }
  }

  captions
}

test "a careful glacier's film has a drenched seal, less and less ice, and no applause" {
  captions = captions_of(play([]).0.afternoon)
  expect captions[..6] == [
    "The glacier. Any moment now.",
    "A dry seal, on placid water.",
    "The horizon goes by. No reason is given.",
    "The seal, inexplicably drenched.",
    "The glacier again. Was it not larger?",
    "The gull, unaccountably stouter.",
  ]
  expect captions.has("The glacier, with its five famous towers.")
  expect captions.has("The seal, in what appears to be Mr. Pym’s hat.")
  expect captions.last() == "A fine view of where the glacier was."
  expect not captions.any(words => words.contains("applause"))
}

test "with six towers gone, the glacier is singular and the gull is past flying" {
  var shoot = after_posing_with(Tower.all[..6]).0
  shoot.advance(1000)
  flicked_at = Int(shoot.afternoon.now)
  shoot.flick(Lure.gull.spot)
  shoot.advance(5000)
  expect [0, 4000].map(later => caption(shoot.afternoon, flicked_at + later))
    == ["The glacier, in the singular.", "The gull. It is no longer thought to fly."]
}

test "the gull and the bell each have a caption from before a wave, and one from after" {
  (lure, before, after) = each(
    (Lure.gull, "A thin gull.", "The gull, unaccountably stouter."),
    (Lure.bell, "A bell. Somebody coughs.", "The bell. It has seen things."),
  )
  film = scripted(:first, [(0, :lure(lure)), (4000, :tip(:olaf))], 13000).afternoon
  expect [2500, 4000, 12000].map(time => caption(film, time)) == ["…", before, after]
}

test "the audience only wonders at the first missing tower if they didn't see it fall" {
  seen = scripted(:first, [(0, :tip(:needle))], 20000).afternoon
  expect caption(seen, 9000) == "The glacier, with its six famous towers."
  unseen = scripted(:first, [(0, :lure(:seal)), (4000, :tip(:needle))], 20000).afternoon
  expect caption(unseen, 16000) == "The glacier again. Was it not larger?"
}

test "each tower that he caught gets its applause" {
  captions = captions_of(play([:organ, :olaf]).0.afternoon)
  expect captions.filter(words => words.contains("applause"))
    == ["The Organ falls! Wild applause!", "Little Olaf falls! Wild applause!"]
}

test "the applause passes to a tower that falls on the heels of another, and then ends" {
  var shoot = begun()
  shoot.tip(:olaf)
  shoot.advance(2000)
  shoot.tip(:needle)
  shoot.advance(9000)
  expect [1999, 2000, 4500, 7199, 7200].map(time => caption(shoot.afternoon, time)) == [
    "Little Olaf falls! Wild applause!",
    "The Needle falls! Wild applause!",
    "The Needle falls! Wild applause!",
    "The Needle falls! Wild applause!",
    "The horizon goes by. No reason is given.",
  ]
}

test "if he's too late for a close shave, but not by much, he gets the splash" {
  film = scripted(:first, [(0, :lure(:seal)), (7600, :tip(:needle))], 11400).afternoon
  expect film.shaves == [] and caption(film, 11200) == "A splash. Only the splash."
}

const whisker = "Little Olaf, missed by a whisker."

test "a close shave has the caption for two seconds" {
  film = olaf_tipped_at(each(7563, 8350, 8562))
  expect [10561, 10562, 12561, 12562].map(time => caption(film, time) == whisker)
    == [false, true, true, false]
  expect not captions_of(olaf_tipped_at(7562)).has(whisker)
}

test "applause takes precedence over a groan" {
  moves = [(0, Move.lure(:seal)), (8000, :tip(:olaf)), (11000, :tip(:needle))]
  film = scripted(:first, moves, 20000).afternoon
  expect [10999, 11000].map(time => caption(film, time))
    == [whisker, "The Needle falls! Wild applause!"]
}

// He swings to the glacier's eastern edge and away after each fall, which he misses.
test "of two close shaves, they groan for the later" {
  var film = Afternoon()
  for (start, sweep) in [(1000, 9000), (4800, -3000), (5000, 3000), (6300, -9000)] {
    _ = film.pan(:ripple, sweep, 100, start)
  }

  for (time, tower) in [(2000, Tower.olaf), (4000, :needle)] {
    run_to(edit film, time)
    expect film.tip(tower)
  }

  run_to(edit film, 6500)
  [olaf, needle] = film.shaves.map(it => it.time) else panic("not two close shaves")
  expect needle < olaf + 2000
  expect [needle - 1, needle].map(time => caption(film, time))
    == [whisker, "The Needle, missed by a whisker."]
}

test "a ripple's caption names the glacier if that's in the picture" {
  var near = begun(), far = begun()
  near.flick(Spot { east: 3, north: 60 })
  near.advance(3500)
  near.tip(:olaf)
  near.advance(9000)
  expect caption(near.afternoon, 3000) == "Some water, and the glacier beyond."
  expect caption(near.afternoon, 3500) == "Little Olaf falls! Wild applause!"

  far.flick(Spot { east: 0, north: -70 })
  far.advance(9000)
  expect caption(far.afternoon, 4000) == "Some water."
}

test "a pebble beyond the seal, on its bearing, gets the seal's caption" {
  film = scripted(:first, [(0, :flick(54, -38))], 9000).afternoon
  expect caption(film, 4000) == "A dry seal, on placid water."
}

test "the words and the caption for a ripple count a tower in the mirror" {
  var shoot = begun(summer: :second)
  shoot.flick(Spot { east: 0, north: -70 })
  shoot.advance(4000)
  expect what_he_is_doing(shoot.afternoon) == "He is filming a ripple, and you."
  expect caption(shoot.afternoon, 4000) == "Some water, and the glacier beyond."
}

test "they don't count one until a misted mirror has cleared" {
  var shoot = scripted(:second, [(0, :tip(:olaf)), (4500, :flick(0, -70))], 9591)
  expect what_he_is_doing(shoot.afternoon) == "He is filming a ripple."
  shoot.advance(1)
  expect what_he_is_doing(shoot.afternoon) == "He is filming a ripple, and you."
  expect [9591, 9592].map(time => caption(shoot.afternoon, time))
    == ["Some water.", "Some water, and the glacier beyond."]
}

test "once a pebble due north has drawn him back, the caption is the glacier's" {
  var shoot = after_flick_at_seal(4000)
  shoot.flick(dead_ahead)
  shoot.advance(60000)
  expect caption(shoot.afternoon, 30000) == "The glacier. Any moment now."
}

test "whichever way a ripple lies, the words name the glacier just when there's blue on the screen" {
  set_time_limit(120s)
  (north, east) = integer.from_polar(60, 5 + 10 * each(0..36), 360)
  var shoot = begun(), said = List<(Int, Text)>()

  // Pebbles keep drawing him to the ripple, while the towers go from the outside in.
  for tower in [Tower.olaf, :needle, :wardrobe, :bishop] {
    for second in 0..13 {
      shoot.flick(Spot { east, north })
      if second == 4 { shoot.tip(tower) }
      shoot.advance(1000)
      words = what_he_is_doing(shoot.afternoon)
      if words.starts_with("He is filming a ripple") { said.push((shoot.afternoon.now, words)) }
    }
  }

  film = shoot.afternoon
  expect said.size >= 4 and film.falls.size == 4
  for (time, words) in said {
    screen = world.through_lens(film.still(time), pixel(800, 600))
    expected = if screen.solids.any(shape => shape.is_tinted()) {
      ("He is filming a ripple, and you.", "Some water, and the glacier beyond.")
    } else {
      ("He is filming a ripple.", "Some water.")
    }

    expect words == expected.0
    if applauded(film, time) is none and lamented(film, time) is none {
      expect caption(film, time) == expected.1
    }
  }
}

test "in any play, a caption names only what his lens points at" (
  is_wary: Bool,
  moves: [Move; 12],
) {
  set_time_limit(120s)
  var shoot = if is_wary { about_to_feint() } else { begun() }
  for move in moves {
    make(edit shoot, move)
    shoot.advance(2500)
  }

  film = shoot.afternoon
  for time in 0..film.now by 150 {
    (words, facing) = (caption(film, time), film.still(time).heading)
    if words.starts_with("The glacier") { expect sweep_between(facing, 0) == 0 }
    for lure in Lure.all {
      if words.contains(lure.name) { expect sweep_between(facing, lure.spot.bearing()) == 0 }
    }
  }
}

test "the headline depends on how many towers he filmed" {
  expect [0, 1, 3, 4, 7].map(count => review(count).0) == [
    "Nothing Happens",
    "One Glorious Moment",
    "Ice Falls, at Intervals",
    "Pym Triumphant",
    "A Star Is Calved",
  ]
}
