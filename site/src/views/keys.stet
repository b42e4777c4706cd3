// The keyboard, and the help that lists it.
import widgets/dialog
import widgets/shortcuts { Command }
import ../records
import ../rules/fjord { Lure, Tower }
import ../show
import ./stage

type Order = flick(Lure) | flick_at_water | tip(Tower) | circle(across: F64, down: F64, scale: F64)

const commands = Lure.all.map(flick_command)
  + [Command { id: Order.flick_at_water, label: "Flick at the near water", keys: "w" }]
  + Tower.all.map(tip_command)
  + view_commands

const view_commands: List<Command<Order>> = [
  Command { id: Order.circle(25, 0, 1), label: "Circle left", keys: "left" },
  Command { id: Order.circle(-25, 0, 1), label: "Circle right", keys: "right" },
  Command { id: Order.circle(0, 20, 1), label: "Climb", keys: "up" },
  Command { id: Order.circle(0, -20, 1), label: "Descend", keys: "down" },
  Command { id: Order.circle(0, 0, 1.1), label: "Zoom in", keys: "plus" },
  Command { id: Order.circle(0, 0, 1 / 1.1), label: "Zoom out", keys: "-" },
]

// On many keyboards + needs Shift, which makes it another shortcut. The help needn't list both.
const heard_commands = commands
  + commands.filter(it => it.keys == "plus").map(it => Command { ..it, keys: "shift+plus" })

fn flick_command(lure: Lure) -> Command<Order> {
  Command { id: :flick(lure), label: "Flick at the {lure.name}", keys: lure.name.first_bytes(1) }
}

fn tip_command(tower: Tower) -> Command<Order> {
  Command { id: :tip(tower), label: tower.full_title(), keys: "{Int(tower) + 1}" }
}

var listener = shortcuts.Listener()

pub fn press(event: KeyEvent) {
  if show.act != :afternoon { return }
  match @listener.press(event, heard_commands) {
    some(:flick(lure)) => show.flick(lure.spot)
    some(:flick_at_water) => show.flick(stage.orbit.near_water())
    some(:tip(tower)) => show.tip(tower)
    some(:circle(across, down, scale)) => stage.circle(across, down, scale: scale)
    none => return
  }
}

pub view Help() {
  <dialog.Dialog aria-label="How to play" on.close={show.set_help_open(false)}>
    <h2>"How not to pose"</h2>
    <ol>
      <li>
        "Click the seal, the gull, the bell or the water, to flick a pebble there. He will turn to look."
      </li>
      <li>
        "Once the pale beam of his lens has left a tower, click that tower. It has to be under water before he turns back."
      </li>
      <li>
        "Watch for the “!”, which comes a second before every turn. Your own wave spins him too."
      </li>
      <li>
        "He tires of each lure, so vary them, and drop the big towers early. Or pose, and make his name."
      </li>
      <li>
        "It’s a close shave if he films the spot less than a second after the tower is under. Your best has the fewest towers caught, and then the most close shaves."
      </li>
      if show.summer.has_mirror or (show.act == :title and records.is_second_summer_offered) {
        <li>
          "In the second summer, a shaving mirror on his camera looks straight behind him. Its beam is dark and ribbed, and it catches a falling tower just as the lens does. A wave mists it for five seconds, and it sees nothing until he has rubbed it."
        </li>
      }
    </ol>
    <p>"Drag to circle the fjord. Scroll or pinch to zoom."</p>
    <KeySheet/>
    <button class="ticket" autofocus on.click={show.set_help_open(false)}>"Carry on"</button>
  </dialog.Dialog>
}

view KeySheet() {
  <details><summary>"Keys"</summary><shortcuts.Sheet commands={commands}/></details>
}
