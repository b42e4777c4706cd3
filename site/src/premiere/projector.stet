// Runs the film of an afternoon. The projectionist cuts nothing, but he cranks faster through the
// dull stretches, and slower for a falling tower. For a glimpse of one, he holds a frame.
import ../rules/afternoon { Afternoon, Sighting }
import ../rules/compass { Time }
import ./glimpse { glimpse_of }

// Speeds are percentages of the afternoon's own pace.
const usual_speed = 130
const slow_motion = 55

const title_time = 4000
const hold_time = 1500

pub type Projector {
  // The instant of the afternoon that's on the screen.
  pub readonly time: Time = 0,
  title_left: Int = title_time,
  hold_left: Size = 0,
  // The film was set at this instant and hasn't yet run, so a hold for it is still to come.
  is_just_wound: Bool = true,
}

pub fn Projector.new() -> Projector { Projector {} }

pub fn Projector.is_on_title(self) -> Bool { @title_left > 0 }

pub fn Projector.is_holding(self) -> Bool { @hold_left > 0 }

pub fn Projector.held_instant(self) -> Int? {
  if @is_holding() { Int(@time) } else { none }
}

pub fn Projector.has_finished(self, film: Afternoon) -> Bool { @time >= film.now }

pub fn Projector.wind_to(edit self, film: Afternoon, time: Int) {
  claim @time <= film.now and if 0 <= time <= film.now { @time == time }
  claim not @is_holding() and @is_just_wound

  @time = time.clamp(0, film.now)
  @title_left = 0
  @hold_left = 0
  @is_just_wound = true
}

pub fn Projector.run(edit self, film: Afternoon, milliseconds: Size) {
  spec is_running = old @title_left <= 0 and old @time < film.now
  spec has_run_on = is_running and milliseconds > old @hold_left

  // The film only goes forward, and doesn't jam. It stays on an instant for one hold at most.
  claim @time >= old @time
  claim if has_run_on {
    not @is_just_wound and (@time > old @time or (old @is_just_wound and @is_holding()))
  }

  claim if is_running and not has_run_on {
    identical(self, Projector { ..old self, hold_left: old @hold_left - milliseconds })
  }

  // However slow the screen is, it stops at a glimpse's best instant. A full hold starts there, and
  // nowhere else.
  claim every sighting in film.sightings {
    if glimpse_of(film, sighting.fall)?.instant is some(best) {
      not (old @time < best < @time)
        and if old @is_just_wound and best == old @time { @time == best }
    }
  }

  claim if has_run_on {
    @hold_left
      == if film.sightings.any(it => glimpse_of(film, it.fall)?.instant == @time) {
        1500
      } else {
        0
      }
  }

  // It never runs off the end of the film.
  claim @time <= max(old @time, film.now)

  // However brief a sighting was, and however slow the screen is, it gets a frame of its own.
  claim every sighting in film.sightings { not (old @time < sighting.time < @time) }

  // Nor is the rest of that fall hurried: it's shown no faster than it happened.
  claim every sighting in film.sightings {
    if sighting.time <= old @time and old @time + milliseconds <= sighting.fall.end() {
      @time <= old @time + milliseconds
    }
  }

  if @is_on_title() {
    @title_left -= milliseconds
  } else if milliseconds <= @hold_left {
    @hold_left -= milliseconds
  } else if @time < film.now {
    wanted = max(cranked(film, @time, milliseconds - @hold_left), @time + 1)
    stop = first_stop(film.sightings, @time, min(wanted, film.now))
    held = first_glimpse(film, if @is_just_wound { @time } else { @time + 1 }, stop)
    @time = held else stop
    @hold_left = if held is none { 0 } else { hold_time }
    @is_just_wound = false
  }
}

// The earliest instant to hold, from `from` up to and including `to`.
fn first_glimpse(film: Afternoon, from: Int, to: Int) -> Int? {
  film.sightings
    .filter(it => it.fall.start <= to and from < it.fall.end())
    .filter_map(it => glimpse_of(film, it.fall)?.instant)
    .filter(best => from <= best <= to)
    .min()
}

fn first_stop(sightings: [Sighting], from: Int, to: Int) -> Int {
  var stop = to
  for sighting in sightings {
    if from < sighting.time < stop { stop = sighting.time }
  }

  stop
}

fn cranked(film: Afternoon, from: Int, milliseconds: Int) -> Int {
  var hundredths = from * 100
  for passed in 0..milliseconds {
    invariant every it in film.sightings {
      if it.time <= from and from + milliseconds <= it.fall.end() {
        from * 100 <= hundredths <= (from + passed) * 100
      }
    }

    if hundredths / 100 >= film.now { break }
    hundredths += speed(film, hundredths / 100)
  }

  hundredths / 100
}

fn speed(film: Afternoon, time: Int) -> Int {
  if film.sightings.any(it => it.time <= time < it.fall.end()) { return slow_motion }

  // The further it is from anything happening, the faster he cranks.
  var lull = min(distance(time, 0, 2000), distance(time, film.now, film.now))
  for turn in film.turns {
    lull = min(lull, distance(time, turn.start, turn.end() + 2000))
  }

  for it in film.sightings {
    lull = min(lull, distance(time, it.time, it.fall.end() + 2000))
  }

  usual_speed + lull / 4
}

fn distance(time: Int, from: Int, to: Int) -> Int { max(0, max(from - time, time - to)) }
