// The glacier's moves, as buttons.
import icons { Icon }
import ../rules/afternoon { Afternoon }
import ../rules/fjord { Framing, Lure, Tower }
import ../rules/shoot { Shoot }
import ../rules/turn { heading }
import ../show
import ../solid/curves { in_seconds }

// These buttons are often unusable for a moment. `disabled` would drop the keyboard's focus each
// time, so they have `aria-disabled`, and the shoot itself refuses the move.
pub view Controls() {
  <fieldset class="lures">
    <legend>"Flick a pebble at the…"</legend>
    for lure in Lure.all { <LureButton lure={lure}/> }
  </fieldset>
  <fieldset class="towers">
    <legend>"…then tip a tower"</legend>
    for tower in Tower.all { <TowerButton tower={tower}/> }
  </fieldset>
}

fn what_it_buys(lure: Lure, shoot: Shoot) -> Text {
  later = shoot.cameraman_at_next_pebble()
  if later.is_planning_feint() {
    return "feint, then {in_seconds(later.patience(:lure(lure))).to_fixed(1)} s"
  }

  look = "{in_seconds(shoot.cameraman.patience(:lure(lure))).to_fixed(1)} s"
  if shoot.is_next_pebble_too_late() { "too late, then {look}" } else { "buys {look}" }
}

view LureButton(lure: Lure) {
  live can_flick = show.shoot.can_flick()
  live note = what_it_buys(lure, show.shoot)

  <button id={lure.name} aria-disabled={not @can_flick} on.click={show.flick(lure.spot)}>
    <span>{lure.title}</span>
    <small><span class.long={@note.starts_with("too late")}>{@note}</span></small>
  </button>
}

// What has become of a tower that was tipped.
table Fate    | note: Str {
  falling     | "falling…"
  filmed      | "filmed!"
  close_shave | "close shave"
  unseen      | "unseen"
}

// This is none while the tower stands.
fn fate_of(tower: Tower, afternoon: Afternoon) -> Fate? {
  fall = try afternoon.falls.first_where(it => it.tower == tower)
  if afternoon.was_caught(tower) { return :filmed }
  if afternoon.was_close_shave(tower) { return :close_shave }
  if fall.is_under_way(afternoon.now) { :falling } else { :unseen }
}

// The seven buttons share these.
live facing = heading(show.shoot.afternoon.turns, show.shoot.afternoon.now)
live is_misted = show.shoot.afternoon.is_misted()

view TowerButton(tower: Tower) {
  live fate = fate_of(tower, show.shoot.afternoon)
  live framing = tower.framing(show.summer, @facing, @is_misted)
  live can_tip = show.shoot.can_tip(tower)

  <button
    id={tower.name}
    class={@fate?.name else @framing.name}
    aria-disabled={not @can_tip}
    on.click={show.tip(tower)}
  >
    <span>{tower.title}</span>
    <small>
      if @fate is some(fate) {
        {fate.note}
      } else {
        <FramingSign framing={@framing}/>
        "takes {in_seconds(tower.fall_time).to_fixed(1)} s"
      }
    </small>
  </button>
}

view FramingSign(framing: Framing) {
  (icon, words) = match framing {
    :in_shot => (icons.eye, "in shot")
    :in_mirror => (icons.mirror_round, "in the mirror")
    :in_mist => (icons.droplets, "in the misted mirror")
    :out_of_shot => return
  }

  <Icon name={icon}/> <span class="sr-only">"{words}, "</span>
}
