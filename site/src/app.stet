// A silent comedy, in which a glacier drops its towers only when the cameraman looks away.
import ./show
import ./views/cards { Card, Title }
import ./views/controls { Controls }
import ./views/dial { Lookout }
import ./views/stage { Stage }

view Page() {
  <main class="dark act-{show.act.name}">
    <div class="picture">
      <Stage/>
      if show.act == :title {
        <Title/>
      } else if show.shoot.card is some(card) {
        <Card card={card}/>
      }
    </div>
    if show.act == :afternoon {
      <footer><Lookout/><Controls/></footer>
    }
  </main>
}
