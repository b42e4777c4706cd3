// Runs the film of an afternoon. The projectionist cuts nothing, but he cranks faster through the
// dull stretches, and slower for a falling tower.
import ../rules/afternoon { Afternoon, Sighting }
import ../rules/compass { Time }

// Speeds are percentages of the afternoon's own pace.
const usual_speed = 130
const slow_motion = 55

const title_time = 4000

pub type Projector {
  // The instant of the afternoon that's on the screen.
  pub readonly time: Time = 0,
  title_left: Int = title_time,
}

pub fn Projector.new() -> Projector { Projector {} }

pub fn Projector.is_on_title(self) -> Bool { @title_left > 0 }

pub fn Projector.has_finished(self, film: Afternoon) -> Bool { @time >= film.now }

pub fn Projector.wind_to(edit self, film: Afternoon, time: Int) {
  claim @time <= film.now and if 0 <= time <= film.now { @time == time }

  @time = time.clamp(0, film.now)
  @title_left = 0
}

pub fn Projector.run(edit self, film: Afternoon, milliseconds: Size) {
  // The film only goes forward, and doesn't jam.
  claim @time >= old @time
  claim if milliseconds > 0 and old @title_left <= 0 and old @time < film.now { @time > old @time }

  // It never runs off the end of the film.
  claim @time <= max(old @time, film.now)

  // However brief a sighting was, and however slow the screen is, it gets a frame of its own.
  claim every sighting in film.sightings { not (old @time < sighting.time < @time) }

  // Nor is the rest of that fall hurried: it's shown no faster than it happened.
  claim every sighting in film.sightings {
    if sighting.time <= old @time and old @time + milliseconds <= sighting.fall.end() {
      @time <= old @time + milliseconds
    }
  }

  if @is_on_title() {
    @title_left -= milliseconds
  } else if milliseconds > 0 and @time < film.now {
    wanted = max(cranked(film, @time, milliseconds), @time + 1)
    @time = first_stop(film.sightings, @time, min(wanted, film.now))
  }
}

fn first_stop(sightings: [Sighting], from: Int, to: Int) -> Int {
  var stop = to
  for sighting in sightings {
    if from < sighting.time < stop { stop = sighting.time }
  }

  stop
}

fn cranked(film: Afternoon, from: Int, milliseconds: Int) -> Int {
  var hundredths = from * 100
  for passed in 0..milliseconds {
    invariant every it in film.sightings {
      if it.time <= from and from + milliseconds <= it.fall.end() {
        from * 100 <= hundredths <= (from + passed) * 100
      }
    }

    hundredths += speed(film, hundredths / 100)
  }

  hundredths / 100
}

fn speed(film: Afternoon, time: Int) -> Int {
  if film.sightings.any(it => it.time <= time < it.fall.end()) { return slow_motion }

  // The further it is from anything happening, the faster he cranks.
  var lull = min(distance(time, 0, 2000), distance(time, film.now, film.now))
  for turn in film.turns {
    lull = min(lull, distance(time, turn.start, turn.end() + 2000))
  }

  for it in film.sightings {
    lull = min(lull, distance(time, it.time, it.fall.end() + 2000))
  }

  usual_speed + lull / 4
}

fn distance(time: Int, from: Int, to: Int) -> Int { max(0, max(from - time, time - to)) }
