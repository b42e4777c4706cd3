import ../rules/players { begun, play }

// The instants that are shown, at four frames a second.
fn frames_of(film: Afternoon) -> List<Int> {
  var projector = Projector(), frames = List<Int>()
  while not projector.has_finished(film) {
    projector.run(film, 250)
    frames.push(projector.time)
  }

  frames
}

test "the film opens on its title, and runs to the last instant of the afternoon" {
  film = play([]).0.afternoon
  frames = frames_of(film)
  expect frames[15..18] == [0, 325, 650]
  expect frames.last() == Int(film.now)
}

test "a tower that he caught is shown from its first instant, in slow motion" {
  film = play([:needle]).0.afternoon
  start = film.sightings[0].time
  frames = frames_of(film).filter(time => start <= time < start + 2200)
  expect frames[..2] == [start, start + 137] and frames.size == 17
}

test "ten minutes in which nothing happens go by in ten seconds" {
  var shoot = begun()
  shoot.advance(600_000)
  expect frames_of(shoot.afternoon).count(time => time > 0) <= 40
}
