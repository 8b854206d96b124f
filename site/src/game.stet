// What's going on now, and the clock that moves it along.
import ./band
import ./controls
import ./forecaster
import ./mark_finder
import ./notice
import ./records
import ./rules/choice { Choice }
import ./rules/forecast { Stance }
import ./rules/layout { Layout }
import ./rules/marks
import ./rules/model { Model, Steering, ticks_per_second }
import ./rules/plan { Plan }
import ./rules/season { Venue }
import ./rules/show { Show }
import ./rules/sketch { Sketch }
import ./rules/waltz
import ./salons

const tick_ms = 1000.0 / F64(ticks_per_second)

// A hidden or busy tab gets no frames, so a longer gap than this counts as this long.
const longest_frame_ms = 250.0

pub type Phase = lobby | playing | paused | gallery

pub var phase = Phase.lobby
pub var choice = Choice.show(:fitting)
pub var current = Show(Venue.fitting.salon())

live layout = if @choice is :show(_) { none } else { some(Layout.of(@choice.plan())) }
live ready = @choice.ready(mark_finder.searches)
pub live can_begin = @ready is not none

pub live holdup = if @can_begin {
  none
} else {
  some(marks.holdup(@choice.plan(), mark_finder.searches))
}

// This is `current.salon`, but it doesn't change with every tick.
pub live staged = if @phase != :lobby and @ready is some(salon) { salon } else { @choice.salon() }

live next_critics = @current.next_critics()
pub live outlook = forecaster.latest.shown_for(@next_critics)

// In the lobby the show hasn't begun, and the model warms up by herself.
pub var rehearsal = Model.standing(Venue.fitting.salon().entrance)
var rehearsal_ticks = 0

// The sketches are only hung once everyone has made theirs, and they're always of the chosen show.
tested claim (@phase == :gallery) == @current.is_over()
tested claim @current.salon == @staged

// What the critics who matter now would draw, if they looked up. These never count for anything.
pub live glimpses = if @phase == :lobby {
  @current.salon.critics.map(critic => Sketch.of(@current.salon, critic, @rehearsal))
} else {
  @next_critics.map(critic => Sketch.of(@current.salon, critic, @current.model))
}

pub fn visit(chosen: Choice) {
  @phase = :lobby
  @choice = chosen
  @current = Show(chosen.salon())
  @rehearsal.pose.at = @current.salon.entrance
  notice.clear()
  controls.let_go()
}

// Puts a changed plan on the stage, in place of the one that's being arranged.
pub fn revise(plan: Plan) {
  if @choice is :arranging(original, _) { visit(:arranging(original, plan)) }
}

pub fn begin() {
  salon = @ready else return
  visit(@choice)
  @current = Show(salon)
  forecaster.start(@current)
  @phase = :playing
  band.tune_up()
}

// A key that's let go during a pause may never be reported, so this lets go of them all.
pub fn pause() {
  if @phase == :playing { @phase = :paused }
  controls.let_go()
}

pub fn resume() {
  if @phase == :paused { @phase = :playing }
}

task pause_when_away {
  loop {
    await Window.wait_for(["blur", "visibilitychange"])
    pause()
  }
}

task keep_time {
  run while @phase is :lobby | :playing
  restart on @phase

  var last_frame = await Window.next_frame()
  var owed_ms = 0.0
  loop {
    now = await Window.next_frame()
    owed_ms += min(now - last_frame, longest_frame_ms)
    last_frame = now
    while owed_ms >= tick_ms {
      owed_ms -= tick_ms
      if @phase == :lobby { rehearse() }
      if @phase == :playing { perform() }
    }
  }
}

task keep_forecast {
  run while @phase == :playing

  loop {
    await forecaster.catch_up(Stance.of(@current))
    await sleep(50ms)
  }
}

task find_marks {
  restart on @layout

  if @layout is not none { await mark_finder.find_all(@choice.plan()) }
}

// A show that's under way plays to its end as it began.
task follow_shelf {
  run while @phase == :lobby and salons.refreshed(@choice) != @choice

  visit(salons.refreshed(@choice))
}

fn rehearse() {
  @rehearsal_ticks += 1
  if Window.matches_media("(prefers-reduced-motion)") { return }
  is_twirling = @rehearsal_ticks % (8 * ticks_per_second) < 4 * ticks_per_second
  @rehearsal.step(Steering { is_twirling }, [])
}

fn perform() {
  @current.step(controls.steering(@current.model))
  for note in waltz.notes(@current) { band.play(note) }
  if @current.is_over() {
    @phase = :gallery
    records.add(@choice, @current.stars())
  }
}
