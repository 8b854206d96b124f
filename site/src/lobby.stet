// The panel that explains the game, and offers the shows.
import browser
import ./game
import ./notice
import ./records
import ./rules/choice { Choice }
import ./rules/season { Venue }
import ./salons
import ./sharing { CopyLink }
import ./studio

pub view Lobby() {
  <aside class="panel" aria-label="Shows">
    if game.choice is :kept(id, plan) {
      <Chosen>
        <button on.click={studio.open(salons.shelf.version_of(id))}>"Rearrange"</button>
        <CopyLink/>
        <button on.click={salons.ask_to_delete(id, plan.title)}>"Delete"</button>
      </Chosen>
    } else {
      if game.choice is :linked(_) {
        <Chosen news="This salon came in a link. Begin the show to play it.">
          <button on.click={sharing.keep()}>"Keep"</button>
          <CopyLink/>
        </Chosen>
      } else if notice.text is some(text) {
        <p class="alert warning" role="alert">{text}</p>
      }
      <p class="lead">
        "Like a beetle’s wing, this dress is a different color from every seat. "
        "Show each critic the shade they wear, at the moment they look up."
      </p>
    }
    <div class="venues">
      for venue in Venue.all {
        <Listing choice={:show(venue)}/>
      }
      for id, entry in salons.shelf.entries {
        <Listing choice={:kept(id, entry.plan)}/>
      }
      if salons.offered is some(plan) {
        <Listing choice={:linked(plan)}/>
      }
    </div>
    <div class="actions">
      <button class="primary" autofocus disabled={not game.can_begin} on.click={game.begin()}>
        "Begin the show"
      </button>
      <button on.click={studio.open(none)}>"Arrange a salon"</button>
    </div>
    <dl class="keys">
      <dt>"Walk"</dt>
      <dd>"Click or tap the floor, or use the arrows"</dd>
      <dt>"Twirl"</dt>
      <dd>"Hold " <kbd>"Space"</kbd> " or the Twirl button"</dd>
      <dt>"Gauge"</dt>
      <dd>"A wide bar pleases its critic, and the bright band pleases them all"</dd>
      <dt>"Lost?"</dt>
      <dd>"A chalk ✕ marks a good place to stand"</dd>
    </dl>
  </aside>
}

// This scrolls only the list, so that a phone still shows the stage.
fn bring_into_view(row: HTMLElement) {
  if row.parent_element is some(list) {
    list.scroll_top = F64(row.offset_top - list.client_height / 2)
  }
}

view Listing(choice: Choice) {
  <button
    class="plain"
    aria-label={choice.title()}
    aria-pressed={choice == game.choice}
    on.click={game.visit(choice)}
    on.mount={if choice == game.choice { bring_into_view(element) }}
  >
    <span class="title">{choice.title()}</span>
    if choice is :linked(_) { <span class="badge">"Not kept"</span> }
    if records.best(choice) is some(stars) {
      <small class="best">"★ {stars} of {choice.salon().most_stars()}"</small>
    } else {
      <small>{choice.salon().critics.size.with_noun("critic", "critics")}</small>
    }
  </button>
}

// A salon of the player's own, and what can be done with it.
view Chosen(children: view(), news: Str = "") {
  <section class="chosen">
    <h2>{game.choice.title()}</h2>
    <div class="actions">children()</div>
    <p class="notice" role="status">{notice.text else game.holdup else news}</p>
  </section>
}
