// A silent comedy, in which a glacier drops its towers only when the cameraman looks away.
import icons { Icon }
import ./music/piano
import ./premiere/projector { Projector }
import ./records
import ./rules/afternoon { Afternoon }
import ./rules/bests { Bests }
import ./rules/shoot { Shoot }
import ./show
import ./views/cards { Card, Title }
import ./views/controls { Controls }
import ./views/dial { Lookout }
import ./views/keys { Help }
import ./views/premiere { Premiere, ProjectorControls }
import ./views/stage { Stage }

// A finished film can't be changed, only replaced. Only the title and the review begin another.
claim never uses Afternoon.new except [Shoot.new]
claim never uses Shoot.new except [show.begin, show.rehearsal]
claim never uses show.begin except [cards.Title, premiere.Review]

// A best only comes from the afternoon that has just been played, or from what was saved.
claim never uses Bests.record except [records.record]
claim never uses records.record except [show.record_if_over]

// Only the premiere's own controls wind or pause the film.
claim never uses Projector.wind_to except [premiere.ProjectorControls, premiere.Review]
claim never uses show.play_or_pause except [premiere.ProjectorControls]

// However slow the screen is, a second's warning lasts for several frames.
claim before Shoot.advance(_, milliseconds) { milliseconds <= 250 }

view Page() {
  <main class="dark act-{show.act.name}" on.keydown={keys.press(event)}>
    <div class="picture">
      if show.act == :premiere { <Premiere/> } else { <Stage/> }
      if show.act == :title {
        <Title/>
      } else if show.shoot.card is some(card) {
        <Card card={card}/>
      }
      <div class="corner">
        <button aria-label="Piano" aria-pressed={piano.is_on} on.click={piano.toggle()}>
          <Icon name={if piano.is_on { icons.volume_2 } else { icons.volume_x }}/>
        </button>
        <button on.click={show.set_help_open(true)}>"How to play"</button>
      </div>
    </div>
    if show.act == :afternoon { <footer><Lookout/><Controls/></footer> }
    if show.act == :premiere { <footer><ProjectorControls/></footer> }
    if show.is_help_open { <Help/> }
  </main>
}
