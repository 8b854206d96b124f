// The panel beside a salon that's being arranged.
import browser
import ./editing
import ./game
import ./notice
import ./records
import ./rules/change { Thing, things_in }
import ./rules/color { Shade }
import ./rules/place { Place }
import ./rules/plan { Guest, look_count }
import ./rules/space { spot }
import ./salons
import ./sharing { CopyLink }
import ./studio
import ./suggesting
import ./swatch { Swatch }
import ./typing

pub view Arranging() {
  <aside class="panel arranging" aria-label="Arranging">
    <div class="settings" tabindex="-1">
      if studio.needs_room { <MakingRoom/> }
      <label class="field">
        "Title"
        <input
          autocomplete="off"
          value={typing.title}
          on.input={typing.type_title(value)}
          on.change={typing.leave_field()}
        />
      </label>
      <Things/>
      <Details key={studio.chosen} thing={studio.chosen}/>
      <ul class="looks" tabindex="-1" aria-label="Chalk marks">
        for look in editing.plan.looks() { <LookRow look={look}/> }
      </ul>
      if records.best(game.choice) is some(stars) {
        <small class="best">"Best: ★ {stars} of {game.staged.most_stars()}"</small>
      }
      <MoreBelow/>
    </div>
    <Suggestions/>
    <p class="notice" role="status">{typing.fault else notice.text else game.holdup else ""}</p>
    <div class="actions">
      <button class="primary" disabled={not studio.is_usable} on.click={studio.begin()}>
        "Begin the show"
      </button>
      <button disabled={typing.fault is not none} on.click={studio.save()}>"Save"</button>
      <CopyLink/>
      <button on.click={studio.cancel()}>"Cancel"</button>
    </div>
  </aside>
}

// This goes last in a box that scrolls, and says so until the end of the box is in sight.
view MoreBelow() {
  var is_hiding_more = false
  var box: Element? = none

  fn watch(end: HTMLElement) {
    @box = end.parent_element
    IntersectionObserver(
      entries => for entry in entries { @is_hiding_more = not entry.is_intersecting },
      root: @box,
      root_margin: "4px",
    ).observe(end)
  }

  fn turn_page() {
    if @box is some(box) { box.scroll_top += 0.75 * F64(box.client_height) }
  }

  <div class="more">
    if @is_hiding_more {
      <button class="plain" on.click={turn_page()}>"More below ↓"</button>
    }
  </div>
  <div on.mount={watch(element)}></div>
}

// These are outside the settings, so that they stay in sight as those scroll.
view Suggestions() {
  <ul class="suggestions" tabindex="-1" aria-label="Looks with no mark">
    for look in editing.plan.looks().filter(it => editing.finding_for(it) == :no_mark) {
      <li>
        <b>"Look {look}"</b>
        <button
          class="small"
          aria-busy={suggesting.sought_for == look}
          on.click={suggesting.start(look)}
        >
          "Suggest shades"
        </button>
      </li>
    }
  </ul>
}

view MakingRoom() {
  <ul class="details kept" aria-label="Kept salons" tabindex="-1" autofocus>
    for id, entry in salons.shelf.entries {
      <li class="line">
        <span>{entry.plan.title}</span>
        <button class="small" on.click={salons.ask_to_delete(id, entry.plan.title)}>
          "Delete"
        </button>
      </li>
    }
  </ul>
}

view Things() {
  <div class="things" role="group" aria-label="On the stage">
    for thing in things_in(editing.plan) key thing {
      <button
        class="plain"
        autofocus={thing == studio.chosen}
        aria-pressed={thing == studio.chosen}
        on.click={_ = studio.choose(thing)}
        on.keydown={studio.nudge(thing, event)}
      >
        if thing is :guest(index) { <Swatch shade={editing.plan.guests[index].favorite}/> }
        {thing.label_in(editing.plan)}
      </button>
    }
  </div>
  <div class="actions">
    <button class="small" on.click={studio.add(:add_guest)}>"Add a critic"</button>
    <button class="small" on.click={studio.add(:add_piece(:hedge))}>"Add a hedge"</button>
    <button class="small" on.click={studio.add(:add_piece(:column))}>"Add a column"</button>
  </div>
}

view Details(thing: Thing) {
  label = thing.label_in(editing.plan)

  <section class="details" aria-label="About {label}">
    if thing is :guest(index) {
      <GuestFields index={index} guest={editing.plan.guests[index]}/>
    }
    <div class="line">
      <PlaceForm thing={thing} at={editing.place_of(thing)}/>
      match thing {
        :guest(index) => <button class="small" on.click={studio.remove(:remove_guest(index))}>
          "Remove"
        </button>
        :piece(index) => <button class="small" on.click={studio.remove(:remove_piece(index))}>
          "Remove"
        </button>
        else => {}
      }
    </div>
  </section>
}

view GuestFields(index: Int, guest: Guest) {
  fn replace(with_guest: Guest) { _ = editing.apply(:replace_guest(index, with_guest)) }

  <div class="line">
    <label class="field">
      "Name"
      <input
        autocomplete="off"
        value={typing.name}
        on.input={typing.type_name(value)}
        on.change={typing.leave_field()}
      />
    </label>
    <label>
      <input
        type="checkbox"
        checked={guest.has_dais}
        on.change={replace(Guest { ..guest, has_dais: checked })}
      />
      "Dais"
    </label>
  </div>
  <div class="line">
    <label class="field">
      "Loves"
      <select value={guest.favorite} on.change={replace(Guest { ..guest, favorite: value })}>
        for shade in Shade.all { <option value={shade.name}>{shade.label}</option> }
      </select>
    </label>
    <label class="field short">
      "Look"
      <select value={guest.look} on.change={replace(Guest { ..guest, look: value })}>
        for look in 1..=look_count { <option value="{look}">"{look}"</option> }
      </select>
    </label>
  </div>
}

// Both coordinates go at once, since the place between might be refused.
view PlaceForm(thing: Thing, at: Place?) {
  var x = at?.spot().x
  var y = at?.spot().y
  var had_place = at is not none

  fn show_place() {
    now = editing.place_of(thing)?.spot()
    @x = now?.x
    @y = now?.y
    @had_place = now is not none
  }

  task follow_moves {
    restart on at

    // The game can find a mark while a place is being typed for it.
    is_being_typed = not @had_place and (@x is not none or @y is not none)
    if not is_being_typed { show_place() }
    @had_place = at is not none
  }

  fn move() {
    if @x is some(x) and @y is some(y) {
      _ = editing.apply(:move(thing, Place.nearest(spot(x, y))))
    } else {
      notice.say("A place is two numbers, in meters from the middle of the floor.")
    }

    show_place()
  }

  <form class="line" novalidate on.submit={move()}>
    <label class="field">"x" <input type="number" step="0.1" value={edit @x}/></label>
    <label class="field">"y" <input type="number" step="0.1" value={edit @y}/></label>
    <button class="small">"Move"</button>
  </form>
}

view LookRow(look: Int) {
  live finding = editing.finding_for(look)

  <li class.lacking={@finding == :no_mark}>
    <b>"Look {look}"</b>
    <span class="finding">{@finding.label(editing.plan, look)}</span>
    <small>{editing.plan.guests.filter(it => it.look == look).map(it => it.name).join(", ")}</small>
    if editing.plan.placed_mark(look) is not none {
      <div class="line placed">
        <span>"Placed by hand"</span>
        <button class="small" on.click={_ = editing.apply(:hand_back(look))}>
          "Let the game choose"
        </button>
      </div>
    }
  </li>
}
