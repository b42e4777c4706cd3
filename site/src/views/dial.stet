// A map of his gaze, and the same in words. Nothing ever covers these, wherever the player circles.
import ../rules/compass { degree }
import ../rules/fjord { Lure, Tower, half_view, mirror_half_view }
import ../rules/lookout
import ../rules/turn { heading }
import ../scene/survey { from_boat, radians }
import ../show

const wedge = sector(half_view, 48)
const mirror_wedge = sector(mirror_half_view, 48)

// It's ribbed, as its beam is on the water.
const ribbed_wedge = [48.0, 22.0, 13.0].map(radius => sector(mirror_half_view, radius)).join(" ")

fn sector(half_angle: Int, radius: F64) -> Text {
  rim = from_boat(radians(half_angle), radius)
  "M 0 0 L {-rim.x} {-rim.z} A {radius} {radius} 0 0 1 {rim.x} {-rim.z} Z"
}

pub view Lookout() {
  live facing = heading(show.shoot.afternoon.turns, show.shoot.afternoon.now)
  live now = show.shoot.afternoon.now
  live signals = show.shoot.afternoon.signals()

  <div class="lookout" class.alarmed={@signals.any(turn => turn.start > @now)}>
    <svg viewBox="-50 -50 100 100" aria-hidden="true">
      <circle class="face" r="48"/>
      <path class="gaze" d={wedge} transform="rotate({@facing / degree})"/>
      if show.summer.has_mirror {
        <path
          class="mirror"
          class.misted={show.shoot.afternoon.is_misted()}
          d={ribbed_wedge}
          transform="rotate({@facing / degree + 180})"
        />
      }
      for index, turn in @signals key index {
        goal = show.shoot.afternoon.goal(turn)
        <path class="goal" d={wedge} transform="rotate({goal / degree})"/>
        if show.summer.has_mirror {
          <path class="mirror-goal" d={mirror_wedge} transform="rotate({goal / degree + 180})"/>
        }
      }
      <Landmarks/>
    </svg>
    <div>
      <p role="status">{lookout.what_he_is_doing(show.shoot.afternoon)}</p>
      <p role="timer">{lookout.what_comes_next(show.shoot)}</p>
    </div>
  </div>
}

view Landmarks() {
  live standing = Tower.all.filter(tower => show.shoot.afternoon.is_standing(tower))

  for tower in @standing {
    <path
      class="tower"
      d="M -3 -34 L 0 -47 L 3 -34 Z"
      transform="rotate({tower.bearing / degree})"
    />
  }
  for lure in Lure.all {
    mark = from_boat(radians(lure.spot.bearing()), 33)
    <text x={mark.x} y={6 - mark.z}>{lure.title.first_bytes(1)}</text>
  }
}
