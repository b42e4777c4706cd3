// The premiere: the screen, the projector's controls, and the review.
import browser
import ../layout { screen_size }
import ../paint/canvas
import ../paint/hall
import ../paint/picture { Pen, gray }
import ../paint/wear
import ../pointing/hold { Hold }
import ../pointing/patch { patch_of }
import ../pointing/placard { placard_for, placard_lines }
import ../premiere/commentary { caption, review }
import ../premiere/inset { Inset, inset_of }
import ../rules/afternoon { Afternoon }
import ../rules/fjord { Tower }
import ../scene/world
import ../show
import ../solid/camera { Pixel, pixel }
import ../solid/sketch { Sketch }
import ./cards { Summers }

pub view Premiere() {
  <canvas
    class="screen"
    role="img"
    aria-label={
      if show.summer.has_mirror {
        "Mr. Pym’s film, with his mirror in a corner"
      } else {
        "Mr. Pym’s film"
      }
    }
    on.mount={await canvas.animate(element, (pen, size, seconds) => project(pen, size, seconds))}
  ></canvas>
  <canvas
    class="hall"
    role="img"
    aria-label={
      if show.hold is some(hold) {
        "Mr. Pym points a long stick at the screen: {in_words(hold)}"
      } else if show.house.groan > 0 {
        "The audience groans"
      } else {
        "The audience"
      }
    }
    on.mount={await canvas.animate(element, (pen, size, seconds) => paint_hall(pen, size, seconds))}
  ></canvas>
  if show.has_film_ended { <Review/> }
}

fn in_words(hold: Hold) -> Text {
  if hold.is_sliver { placard_lines(hold).join(" ") } else { hold.tower.full_title() }
}

fn paint_hall(pen: Pen, size: Pixel, seconds: F64) {
  pointed = if show.hold is some(hold) {
    patch_of(hold.tower, show.shoot.afternoon.still(show.projector.time), screen_size(size))
  } else {
    none
  }

  hall.paint(pen, size, show.house, seconds, pointed, show.summer.has_mirror)
  if show.hold is some(hold) and pointed is some(patch) {
    hall.paint_placard(pen, placard_for(patch, size), placard_lines(hold))
  }
}

fn project(pen: Pen, size: Pixel, seconds: F64) {
  // The screen is drawn from a still that hasn't been retouched, and never from the player's view.
  claim before world.through_lens(shown, _) {
    last Afternoon.still returned taken and identical(taken, shown)
  }

  claim before world.in_mirror(shown, _) {
    last Afternoon.still returned taken and identical(taken, shown)
  }

  claim never uses world.from_outside

  if show.projector.is_on_title() {
    paint_title(pen, size)
    wear.age(pen, size, seconds)
    return
  }

  still = show.shoot.afternoon.still(show.projector.time)
  lens = world.through_lens(still, size)
  paint_print(pen, lens)
  wear.age(pen, size, seconds)

  // The print's corners are dark, so the mirror goes on afterward.
  if inset_of(still, lens) is some(mirror) { paint_mirror(pen, mirror) }
}

// While a frame is held, nothing in it can hide the tower that he's pointing out.
fn paint_print(pen: Pen, sketch: Sketch) {
  picture.paint(pen, sketch)
  if show.hold is some(hold) { picture.tint_through(pen, sketch.shapes_of(hold.tower)) }
}

fn paint_mirror(pen: Pen, mirror: Inset) {
  glass = mirror.picture.camera.size
  pen.save()
  pen.translate(mirror.corner.x, mirror.corner.y)
  pen.begin_path()
  pen.rect(0, 0, glass.x, glass.y)
  pen.line_join = :round
  for (width, tone) in [(1.7, 0.04), (1.2, 0.92), (0.4, 0.04)] {
    pen.line_width = width * mirror.margin
    pen.stroke_style = gray(tone)
    pen.stroke()
  }

  pen.clip()
  paint_print(pen, mirror.picture)
  pen.restore()
}

fn paint_title(pen: Pen, size: Pixel) {
  pen.fill_style = gray(0.16)
  pen.fill_rect(0, 0, size.x, size.y)
  picture.letter(pen, "Mr. Pym presents", size * pixel(0.5, 0.33), size.x / 26)
  picture.letter(pen, "The Fury of the Ice", size * pixel(0.5, 0.48), size.x / 11)
  picture.letter(pen, "Nothing has been left out", size * pixel(0.5, 0.64), size.x / 26)
}

pub view ProjectorControls() {
  live afternoon = show.shoot.afternoon
  live time = Int(show.projector.time)

  <p class="caption" class.ovation={show.house.applause > 0} role="status">
    if show.projector.is_on_title() {
      "That winter, the premiere. You attend, in disguise."
    } else {
      {caption(@afternoon, @time)}
    }
  </p>
  <div class="projector">
    <button autofocus on.click={show.play_or_pause()}>
      if show.has_film_ended {
        "Watch again"
      } else if show.is_film_paused {
        "Play"
      } else {
        "Pause"
      }
    </button>
    <input
      type="range"
      aria-label="Wind the film"
      min="0"
      max="200"
      value={@time * 200 / max(@afternoon.now, 1)}
      on.input={show.wind_to((value * @afternoon.now).ceil_div(200))}
    />
    <button disabled={show.has_film_ended} on.click={show.wind_to(@afternoon.now)}>
      "Skip to the review"
    </button>
  </div>
}

view Review() {
  live sightings = show.shoot.afternoon.sightings
  live shaves = show.shoot.afternoon.shaves

  (headline, verdict) = review(@sightings.size)

  <div class="newsstand">
    <article>
      <p class="masthead">"The Evening Fjord"</p>
      <h2>{headline}</h2>
      <p class="score">"{@sightings.size} of {Tower.all.size} towers caught on film"</p>
      <p>{verdict}</p>
      <div class="highlights" role="group" aria-label="Catches">
        for it in @sightings key it.time { <Replay tower={it.fall.tower} time={it.time}/> }
      </div>
      <div class="shaves" role="group" aria-label="Close shaves">
        <p>{@shaves.size.with_noun("close shave", "close shaves")}</p>
        for it in @shaves key it.time { <Replay tower={it.fall.tower} time={it.time}/> }
      </div>
      <div class="encore">
        if show.is_new_best { <p class="new-best">"A new best!"</p> }
        <button class="again" on.click={show.begin(show.summer)}>"Another afternoon"</button>
      </div>
      <Summers/>
    </article>
  </div>
}

// Plays the film from a second before this instant.
view Replay(tower: Tower, time: Int) {
  <button on.click={show.play_from(time - 1000)}>"▸ {tower.title}"</button>
}
