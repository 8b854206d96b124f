// Small pieces that several screens show.
import ./rules/color { Shade }
import ./rules/review
import ./rules/verdict { Stars }

pub view Swatch(shade: Shade, ...span) {
  <span
    class="swatch"
    style.background-color="rgb({shade.red} {shade.green} {shade.blue})"
    ...
  ></span>
}

pub view StarRow(stars: Stars) {
  <span class="stars" role="img" aria-label="{stars} of 5 stars">{review.star_text(stars)}</span>
}
