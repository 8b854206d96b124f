// The panel that explains the game, and offers the shows.
import ./game
import ./records
import ./rules/season { Venue }
import ./studio

pub view Lobby() {
  <aside class="panel" aria-label="Shows">
    <p class="lead">
      "Like a beetle’s wing, this dress is a different color from every seat. "
      "Show each critic the shade they wear, at the moment they look up."
    </p>
    <div class="venues">
      for venue in Venue.all {
        <button
          class="plain"
          aria-label={venue.title}
          aria-pressed={game.choice == :show(venue)}
          on.click={game.visit(:show(venue))}
        >
          <span class="title">{venue.title}</span>
          if records.best(venue) is some(stars) {
            <small class="best">"★ {stars} of {venue.salon().most_stars()}"</small>
          } else {
            <small>"{venue.salon().critics.size} critics"</small>
          }
        </button>
      }
    </div>
    <button class="primary" autofocus on.click={game.begin()}>"Begin the show"</button>
    <button on.click={studio.open_copy()}>"Arrange a salon"</button>
    <dl class="keys">
      <dt>"Walk"</dt>
      <dd>"Click or tap the floor, or use the arrows"</dd>
      <dt>"Twirl"</dt>
      <dd>"Hold " <kbd>"Space"</kbd> " or the Twirl button"</dd>
      <dt>"Gauge"</dt>
      <dd>"A wide bar pleases its critic, and the bright band pleases them all"</dd>
      <dt>"Lost?"</dt>
      <dd>"A chalk ✕ marks a good place to stand"</dd>
    </dl>
  </aside>
}
