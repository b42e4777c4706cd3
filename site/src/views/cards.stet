// The title, and the intertitles.
import ../rules/intertitle { Intertitle }
import ../show

pub view Title() {
  <section class="title ornate">
    <p class="billing">"A comedy in seven towers"</p>
    <h1>"The " <span class="tinted">"Glacier"</span> " Won’t Pose"</h1>
    <p>
      "Flick a pebble to make the cameraman look away. Drop a tower behind his back. Then go and see his film."
    </p>
    <button class="ticket" autofocus on.click={show.begin()}>"Roll the picture"</button>
  </section>
}

pub view Card(card: Intertitle) {
  (statement, afterthought) = card.lines()

  <div class="intertitle" on.click={show.dismiss_card()}>
    <div class="ornate" role="alert">
      <h2>{statement}</h2>
      <p>{afterthought}</p>
    </div>
    <button>"Go on"</button>
  </div>
}
