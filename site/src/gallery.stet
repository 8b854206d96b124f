// The close of a show: every critic's sketch, hung by the moment at which it was made.
import browser
import ./draw/brush { fresh_pen }
import ./draw/poster
import ./draw/sketchbook
import ./game
import ./rules/color { Shade }
import ./rules/review
import ./rules/salon { Bar }
import ./rules/show { Show }
import ./rules/sketch { Sketch }
import ./star_row { StarRow }
import ./swatch { Swatch }

fn save_poster() {
  claim before poster.draw_poster(_, _, given) {
    last Show.sketches returned made and identical(given, made)
  }

  canvas = document.element("canvas#poster")
  sketches = game.current.sketches()
  pen = fresh_pen(canvas, poster.size_for(sketches.size), 2.0) else return
  poster.draw_poster(pen, "A Dress for Every Seat: {game.choice.title()}", sketches)

  name = "sketches-{game.choice.file_name()}.png"
  picture = await canvas.blob("image/png") else return
  Files.download(File([picture], name, type: "image/png"))
}

pub view Gallery() {
  // The buttons appear where the floor was, so for a moment a tap is still meant for the show.
  var is_opening = true

  task finish_opening {
    await sleep(700ms)
    @is_opening = false
  }

  show = game.current
  pleased = show.sketches().count(sketch => sketch.is_pleased())

  <section class="gallery" aria-label="The sketches">
    <header>
      <hgroup>
        // The focus goes here and not to a button, which a last press of Space would set off.
        <h2 tabindex="-1" autofocus>{review.headline(show.stars(), show.salon.most_stars())}</h2>
        <p class="summary">
          "{game.choice.title()}: {show.stars()} of {show.salon.most_stars()} stars, "
          "and {pleased} of {show.pages.size.with_noun("critic", "critics")} pleased."
        </p>
        <p class="scale">"A neighboring shade counts for a third, and every 13% earns a star."</p>
      </hgroup>
      <div class="row" class.opening={@is_opening}>
        <button on.click={game.visit(game.choice)}>
          if game.choice is :arranging(_, _) { "Back to arranging" } else { "All shows" }
        </button>
        <button on.click={await save_poster()}>"Save the sketches"</button>
        <button on.click={game.begin()}>"Encore"</button>
        if game.choice is :show(venue) and venue.next() is some(next) {
          <button class="primary" on.click={game.visit(:show(next))}>"On to {next.title}"</button>
        }
      </div>
    </header>
    <div class="wall">
      for index, bar in show.salon.cues() key index { <Look number={index + 1} bar={bar}/> }
    </div>
    <canvas id="poster" hidden></canvas>
  </section>
}

view Look(number: Int, bar: Bar) {
  sketches = game.current.sketches_at(bar)

  <section class="look">
    <h3>
      "Look {number}"
      if sketches.size > 1 { ": one instant, {sketches.size} seats" }
      if game.current.has_ovation(bar) { " " <strong>"Ovation"</strong> }
    </h3>
    <div class="pages">
      for sketch in sketches key sketch.critic.name { <SketchCard sketch={sketch}/> }
    </div>
  </section>
}

fn paint(canvas: HTMLCanvasElement, sketch: Sketch) {
  pen = fresh_pen(canvas, sketchbook.page_size, 2.0) else return
  sketchbook.draw_page(pen, sketch)
}

view SketchCard(sketch: Sketch) {
  critic = sketch.critic

  <figure style.rotate="{F64(critic.quirk(7) - 3) * 0.45}deg">
    <canvas
      role="img"
      aria-label="{critic.name}’s sketch"
      on.mount={paint(element, sketch)}
    ></canvas>
    <figcaption>
      <h4>{review.caption(sketch)}</h4>
      <div class="shares" aria-hidden="true">
        for shade in Shade.all {
          <Swatch shade={shade} style.flex-grow={sketch.percent_in(shade)}/>
        }
      </div>
      <p class="score">
        <span class="loves">"Loves {critic.favorite.label}"</span>
        <span class="approval">"Approval {sketch.approval}%"</span>
        <StarRow stars={sketch.stars()}/>
        if sketch.percent_of_good_view() is some(percent) {
          <span class="view">"Saw {percent}% of a good view"</span>
        }
      </p>
      <q>{review.remark(sketch)}</q>
    </figcaption>
  </figure>
}
