// The state of the page, and everything that the player can do to it.
import ./grace
import ./pointing/hold { hold_at }
import ./premiere/audience { Reaction, reaction_at }
import ./premiere/projector { Projector }
import ./records
import ./rules/bests { is_no_worse, score_of }
import ./rules/compass { Spot }
import ./rules/fjord { Summer, Tower }
import ./rules/shoot { Shoot }

pub type Act = title | afternoon | premiere

var has_begun = false
pub var shoot = rehearsal()
pub var projector = Projector()
pub var is_film_paused = false
pub var is_help_open = false
pub var is_new_best = false

pub live summer = @shoot.afternoon.summer

// The premiere is on just when the shoot is over, and a Shoot that's over never changes its film.
pub live act = if @shoot.is_over() {
  Act.premiere
} else if @has_begun {
  :afternoon
} else {
  :title
}

pub live has_film_ended = @projector.has_finished(@shoot.afternoon)

pub live house = if @projector.is_on_title() {
  Reaction {}
} else {
  reaction_at(@shoot.afternoon, @projector.time)
}

// The projector changes with every frame of a hold. This doesn't, so the hold is worked out once.
live held_instant = @projector.held_instant()

pub live hold = if @held_instant is some(time) { hold_at(@shoot.afternoon, time) } else { none }

// Whether time is passing, in the fjord or on the screen.
pub live is_rolling =
  not @is_help_open and not (@act == :premiere and (@is_film_paused or @has_film_ended))

// No move is made behind the title.
tested claim @has_begun
  or (@shoot.afternoon.falls.is_empty() and @shoot.afternoon.pebbles.is_empty())

// The projector has this afternoon's film in it, and never shows an instant past its end.
tested claim if @act == :premiere { @projector.time <= @shoot.afternoon.now }

// A click can end the shoot as well as the clock, so the projector is always ready for that: on its
// title, at the first instant, and unpaused.
tested claim if @act != :premiere { @projector == Projector() and not @is_film_paused }

// However the shoot ends, its result has been recorded by the time that the premiere shows.
tested claim is_no_worse(records.bests.of(@summer), score_of(@shoot))

// Whatever covers the picture, the whole half second of grace is still to come.
tested claim if @shoot.card is not none or @is_help_open {
  grace.covered_at == @shoot.afternoon.now
}

// A hidden tab gets no frames, so a longer gap than this many milliseconds counts as this one.
const longest_frame = 250

// This runs behind the title, so that the fjord is alive from the first.
fn rehearsal() -> Shoot {
  var idle = Shoot()
  idle.dismiss_card()
  idle
}

pub fn begin(chosen: Summer) {
  @shoot = Shoot(summer: chosen)
  @projector = Projector()
  @is_film_paused = false
  @has_begun = true
  note_if_card_is_up()
}

pub fn tip(tower: Tower) { @shoot.tip(tower) }

pub fn flick(target: Spot) { @shoot.flick(target) }

pub fn dismiss_card() {
  if @shoot.card is none { return }
  @shoot.dismiss_card()
  record_if_over()
}

fn record_if_over() {
  if @shoot.is_over() { @is_new_best = records.record(@shoot) }
}

pub fn wind_to(time: Int) { @projector.wind_to(@shoot.afternoon, time) }

pub fn play_from(time: Int) {
  wind_to(time)
  @is_film_paused = false
}

pub fn play_or_pause() {
  if @has_film_ended { play_from(0) } else { @is_film_paused = not @is_film_paused }
}

pub fn set_help_open(is_open: Bool) {
  @is_help_open = is_open
  grace.note_covered(@shoot.afternoon)
}

// A card stays up for many frames, so looking after each one misses none.
fn note_if_card_is_up() {
  if @shoot.card is not none { grace.note_covered(@shoot.afternoon) }
}

task keep_time {
  run while @is_rolling

  var last_frame = (await Window.next_frame()).to_int_clamped()
  loop {
    now = (await Window.next_frame()).to_int_clamped()
    advance((now - last_frame).clamp(0, longest_frame))
    last_frame = now
  }
}

fn advance(milliseconds: Size) {
  if @act != :premiere {
    @shoot.advance(milliseconds)
    note_if_card_is_up()
    record_if_over()
  } else {
    @projector.run(@shoot.afternoon, milliseconds)
  }
}
