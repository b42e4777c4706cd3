// The state of the page, and everything that the player can do to it.
import ./rules/compass { Spot }
import ./rules/fjord { Tower }
import ./rules/shoot { Shoot }

pub type Act = title | afternoon

pub var act = Act.title
pub var shoot = Shoot()
pub var is_help_open = false

// A hidden tab gets no frames, so a longer gap than this many milliseconds counts as this one.
const longest_frame = 250

pub fn begin() {
  @shoot = Shoot()
  @act = :afternoon
}

pub fn tip(tower: Tower) { @shoot.tip(tower) }

pub fn flick(target: Spot) { @shoot.flick(target) }

pub fn dismiss_card() { @shoot.dismiss_card() }

pub fn set_help_open(is_open: Bool) { @is_help_open = is_open }

task keep_time {
  run while @act != :title and not @is_help_open

  var last_frame = (await Window.next_frame()).to_int_clamped()
  loop {
    now = (await Window.next_frame()).to_int_clamped()
    advance(min(now - last_frame, longest_frame))
    last_frame = now
  }
}

fn advance(milliseconds: Int) { @shoot.advance(milliseconds) }
