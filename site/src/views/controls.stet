// The glacier's moves, as buttons.
import icons { Icon }
import ../rules/afternoon { Afternoon }
import ../rules/fjord { Lure, Tower }
import ../rules/shoot { Shoot }
import ../rules/turn { heading }
import ../show
import ../solid/curves { in_seconds }

// These buttons are often unusable for a moment. `disabled` would drop the keyboard's focus each
// time, so they have `aria-disabled`, and the shoot itself refuses the move.
pub view Controls() {
  <fieldset class="lures">
    <legend>"Flick a pebble at the…"</legend>
    for lure in Lure.all { <LureButton lure={lure}/> }
  </fieldset>
  <fieldset class="towers">
    <legend>"…then tip a tower"</legend>
    for tower in Tower.all { <TowerButton tower={tower}/> }
  </fieldset>
}

fn what_it_buys(lure: Lure, shoot: Shoot) -> Text {
  later = shoot.cameraman_at_next_pebble()
  if later.is_planning_feint() {
    return "feint, then {in_seconds(later.patience(:lure(lure))).to_fixed(1)} s"
  }

  look = "{in_seconds(shoot.cameraman.patience(:lure(lure))).to_fixed(1)} s"
  if shoot.is_next_pebble_too_late() { "too late, then {look}" } else { "buys {look}" }
}

view LureButton(lure: Lure) {
  live can_flick = show.shoot.can_flick()
  live note = what_it_buys(lure, show.shoot)

  <button id={lure.name} aria-disabled={not @can_flick} on.click={show.flick(lure.spot)}>
    <span>{lure.title}</span>
    <small><span class.long={@note.starts_with("too late")}>{@note}</span></small>
  </button>
}

type Standing =
  | in_shot
  | in_mirror
  | in_mist
  | out_of_shot
  | falling
  | filmed
  | close_shave
  | unseen

fn standing_of(tower: Tower, afternoon: Afternoon) -> Standing {
  fall = afternoon.falls.first_where(it => it.tower == tower) else {
    facing = heading(afternoon.turns, afternoon.now)
    if tower.is_in_view(facing) { return :in_shot }
    if not tower.is_in_mirror(afternoon.summer, facing) { return :out_of_shot }
    return if afternoon.is_misted() { :in_mist } else { :in_mirror }
  }

  if afternoon.was_caught(tower) { return :filmed }
  if afternoon.was_close_shave(tower) { return :close_shave }
  if fall.is_under_way(afternoon.now) { :falling } else { :unseen }
}

view TowerButton(tower: Tower) {
  live standing = standing_of(tower, show.shoot.afternoon)
  live can_tip = show.shoot.can_tip(tower)

  <button
    id={tower.name}
    class={@standing.name}
    aria-disabled={not @can_tip}
    on.click={show.tip(tower)}
  >
    <span>{tower.title}</span>
    <small>
      if @standing == :in_shot {
        <Icon name={icons.eye}/> <span class="sr-only">"in shot, "</span>
      } else if @standing == :in_mirror {
        <Icon name={icons.mirror_round}/> <span class="sr-only">"in the mirror, "</span>
      } else if @standing == :in_mist {
        <Icon name={icons.droplets}/> <span class="sr-only">"in the misted mirror, "</span>
      }
      match @standing {
        :in_shot | :in_mirror | :in_mist
          | :out_of_shot => "takes {in_seconds(tower.fall_time).to_fixed(1)} s"
        :falling => "falling…"
        :filmed => "filmed!"
        :close_shave => "close shave"
        :unseen => "unseen"
      }
    </small>
  </button>
}
