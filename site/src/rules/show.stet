// One show, from the model's entrance until the last critic has looked up.
import ./model { Model, Steering }
import ./salon { Bar, Critic, Salon, ticks_per_bar }
import ./sketch { Sketch }
import ./space { Spot }

// The show runs on after the last look, so that the model can finish her turn.
const closing_ticks = 2 * ticks_per_bar

// A chalk mark is held back until this long before its cue, so that the player can explore first.
const chalk_ticks = 4 * ticks_per_bar

// She has reached a chalk mark once she's this near it.
const chalk_radius = 0.3

// Each critic has one page, in the same order, which is blank until their moment.
pub type Show {
  pub readonly salon: Salon,
  pub readonly tick: Int,
  pub readonly model: Model,
  pub readonly pages: List<Sketch?>,
}
  claim @pages.size == @salon.critics.size
  claim every seat, page in @pages {
    (page is not none) == (@salon.critics[seat].moment() <= @tick)
  }
  claim every seat, page in @pages {
    if page is some(sketch) { identical(sketch.critic, @salon.critics[seat]) }
  }

pub fn Show.new(salon: Salon) -> Show {
  pages = List<Sketch?>.filled(salon.critics.size, none)
  Show { salon, tick: 0, model: Model.standing(salon.entrance), pages }
}

pub fn Show.step(edit self, steering: Steering) {
  claim @tick == old @tick + 1 and identical(@salon, old @salon)

  // A sketch is never redrawn, and it shows the dress as it was at that critic's moment.
  claim every seat, page in old @pages {
    if page is not none { identical(@pages[seat], page) }
  }

  claim every seat, critic in @salon.critics {
    if critic.moment() == @tick {
      identical(@pages[seat], some(Sketch.of(@salon, critic, @model)))
    }
  }

  // Nobody judges her without having been signaled.
  claim every critic in @salon.critics {
    if critic.moment() == @tick {
      any next in old @next_critics() { identical(next, critic) }
    }
  }

  @model.step(steering, @salon.obstacles())
  @tick += 1
  for seat, critic in @salon.critics {
    if critic.moment() == @tick { @pages[seat] = Sketch.of(@salon, critic, @model) }
  }
}

pub fn Show.is_over(self) -> Bool {
  // When it's over, nobody is left without a sketch.
  claim if result {
    every page in @pages { page is not none }
  }

  // It's over two bars after the last look, and no sooner.
  claim result == every critic in @salon.critics { (critic.bar + 2) * ticks_per_bar <= @tick }

  @salon.critics.all(critic => critic.moment() + closing_ticks <= @tick)
}

// The sketches that have been made so far.
pub fn Show.sketches(self) -> List<Sketch> {
  // There's one from each critic who has looked, and it's the one on their page.
  claim identical(
    result.map(sketch => sketch.critic),
    @salon.critics.filter(critic => critic.moment() <= @tick),
  )
  claim identical(result.map(sketch => some(sketch)), @pages.filter(page => page is not none))

  // The saved picture is given this list at the close, when it has every critic once.
  claim if @is_over() {
    identical(result.map(sketch => sketch.critic), @salon.critics)
  }

  @pages.filter_map(page => page)
}

pub fn Show.sketches_at(self, bar: Bar) -> List<Sketch> {
  claim identical(
    result.map(sketch => sketch.critic),
    @salon.critics.filter(critic => critic.bar == bar and critic.moment() <= @tick),
  )
  claim identical(result, @sketches().filter(sketch => sketch.critic.bar == bar))

  proof picked_by_bar(@sketches(), @salon.critics, @tick, bar)
  @sketches().filter(sketch => sketch.critic.bar == bar)
}

proof fn picked_by_bar(sketches: [Sketch], critics: [Critic], tick: Int, bar: Bar) {
  claim identical(
    sketches.filter(sketch => sketch.critic.bar == bar).map(sketch => sketch.critic),
    sketches.map(sketch => sketch.critic).filter(critic => critic.bar == bar),
  )
  claim identical(
    critics.filter(critic => critic.moment() <= tick).filter(critic => critic.bar == bar),
    critics.filter(critic => critic.bar == bar and critic.moment() <= tick),
  )
}

// The gallery hangs `sketches_at` each of the salon's cues, and that's every sketch once.
pub proof fn hangs_each_sketch_once(show: Show) {
  claim is_permutation(show.salon.cues().flat_map(bar => show.sketches_at(bar)), show.sketches())

  (bars, sketches) = (show.salon.cues(), show.sketches())
  grouped_by_bar(sketches, bars)
  filter_all(sketches, sketch => bars.has(sketch.critic.bar))
}

proof fn grouped_by_bar(sketches: [Sketch], bars: [Bar]) {
  require every later in 0..bars.size {
    every earlier in 0..later { bars[earlier] < bars[later] }
  }

  claim is_permutation(
    bars.flat_map(bar => sketches.filter(sketch => sketch.critic.bar == bar)),
    sketches.filter(sketch => bars.has(sketch.critic.bar)),
  )

  if bars.size > 0 { grouped_by_bar(sketches, bars[..bars.size - 1]) }
}

pub fn Show.stars(self) -> Int {
  claim result == @pages.sum(page => page.map(sketch => Int(sketch.stars())) else 0)

  @sketches().sum(sketch => Int(sketch.stars()))
}

// The bar on which someone next looks up.
pub fn Show.next_cue(self) -> Bar? {
  claim if result is some(bar) {
    any critic in @salon.critics { critic.bar == bar and critic.moment() > @tick }
  }

  claim every critic in @salon.critics {
    critic.moment() <= @tick or (result is some(bar) and bar <= critic.bar)
  }

  @salon.cues().first_where(bar => bar * ticks_per_bar > @tick)
}

// The critics who'll look up next.
pub fn Show.next_critics(self) -> List<Critic> {
  // They're the ones who haven't looked yet, and have nobody left ahead of them.
  claim identical(
    result,
    @salon.critics.filter(
      critic => critic.moment() > @tick and every other in @salon.critics {
        other.moment() <= @tick or other.moment() >= critic.moment()
      }
    ),
  )

  cue = @next_cue()
  @salon.critics.filter(critic => cue == critic.bar)
}

// A good place to stand, once the next cue is near.
pub fn Show.chalk_mark(self) -> Spot? {
  cue = try @next_cue()
  if cue * ticks_per_bar - @tick > chalk_ticks { return none }
  @salon.marks.get(try @salon.cues().find(cue))
}

pub fn Show.has_reached_mark(self) -> Bool {
  @chalk_mark() is some(mark) and (mark - @model.pose.at).length() <= chalk_radius
}

// The bar on which someone last looked up.
pub fn Show.last_cue(self) -> Bar? {
  @salon.cues().last_where(bar => bar * ticks_per_bar <= @tick)
}

// Whether one turn pleased everyone who looked up on this bar, and there were several of them.
pub fn Show.has_ovation(self, bar: Bar) -> Bool {
  claim result
    == (@salon.critics.count(critic => critic.bar == bar) > 1
      and bar * ticks_per_bar <= @tick
      and every page in @pages {
        if page is some(sketch) and sketch.critic.bar == bar { sketch.approval >= 52 }
      })

  sketches = @sketches_at(bar)
  sketches.size > 1 and sketches.all(sketch => sketch.is_pleased())
}
