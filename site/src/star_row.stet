// A critic's stars, out of five.
import ./rules/review
import ./rules/verdict { Stars }

pub view StarRow(stars: Stars) {
  <span class="stars" role="img" aria-label="{stars} of 5 stars">{review.star_text(stars)}</span>
}
