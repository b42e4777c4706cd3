// The title, and the intertitles.
import ../records
import ../rules/fjord { Summer }
import ../rules/intertitle { Intertitle }
import ../show

pub view Title() {
  <section class="title ornate">
    <p class="billing">"A comedy in seven towers"</p>
    <h1>"The " <span class="tinted">"Glacier"</span> " Won’t Pose"</h1>
    <p>
      "Flick a pebble to make the cameraman look away. Drop a tower behind his back. Then go and see his film."
    </p>
    if records.is_second_summer_offered {
      <Summers takes_focus={true}/>
    } else {
      <button class="ticket" autofocus on.click={show.begin(:first)}>"Roll the picture"</button>
    }
  </section>
}

// A button to play each summer, with its best.
pub view Summers(takes_focus: Bool = false) {
  <div class="summers">
    for summer in Summer.all {
      <button
        id={summer.name}
        autofocus={takes_focus and summer == :first}
        on.click={show.begin(summer)}
      >
        <span>{summer.title}</span>
        if records.bests.of(summer) is some(best) { <small>"Best: {best.in_words()}"</small> }
      </button>
    }
  </div>
}

pub view Card(card: Intertitle) {
  (statement, afterthought) = card.lines()

  <div class="intertitle" on.click={show.dismiss_card()}>
    <div class="ornate" role="alert">
      <h2>{statement}</h2>
      <p>{afterthought}</p>
    </div>
    <button>"Go on"</button>
  </div>
}
