// What a critic takes away from their one look.
import ./color { Percent, Shade }
import ./fabric { shimmer }
import ./model { Model }
import ./salon { Critic, Salon }
import ./sight { Patch, faces, is_in_plain_view }
import ./verdict { Stars }

// No other file can make or change one, so what's drawn and what's scored can't come apart.
pub type Sketch {
  pub readonly critic: Critic,
  pub readonly model: Model,
  pub readonly patches: List<Patch>,
  pub readonly approval: Percent,
}
  claim @approval == verdict.approval(@patches, @critic.favorite)

pub fn Sketch.of(salon: Salon, critic: Critic, model: Model) -> Sketch {
  spec scene = salon.scene_for(critic, model.pose)
  claim identical(result.critic, critic) and identical(result.model, model)
  claim identical(result.patches, scene.seen_from(critic.eye()))

  // It has every panel of the skirt that's in plain view from their seat, once, and no other.
  claim identical(
    result.patches.map(patch => patch.panel),
    model.pose.panels().filter(panel => is_in_plain_view(scene, panel, critic.eye())),
  )
  claim every patch in result.patches {
    patch.color == shimmer(patch.panel.tilt, patch.panel.center, salon.lamp, critic.eye())
  }

  // They're turned toward her, and judge nothing that's behind their back.
  claim every patch in result.patches {
    (patch.panel.center.xy() - critic.eye().xy()).dot(model.pose.at - critic.eye().xy()) >= 0.0
  }

  patches = salon.scene_for(critic, model.pose).seen_from(critic.eye())
  Sketch { critic, model, approval: verdict.approval(patches, critic.favorite), patches }
}

pub fn Sketch.stars(self) -> Stars {
  claim every star in 1..=5 { (result >= star) == (@approval >= 13 * star) }

  verdict.stars_for(@approval)
}

pub fn Sketch.is_pleased(self) -> Bool {
  claim result == (@stars() >= 4)

  verdict.is_pleased(@stars())
}

// How much of a good view the critic had, rounded down. It's none if they had all of one.
pub fn Sketch.percent_of_good_view(self) -> Int? {
  spec seen = @patches.sum(patch => patch.extent)
  claim (result is none) == (seen >= 50_000)
  claim if result is some(percent) { percent * 500 <= seen < (percent + 1) * 500 }

  extent = verdict.extent_of(@patches)
  if extent >= verdict.good_view { return none }
  100 * extent / verdict.good_view
}

pub type Vantage = clear | blocked | distant

// Why the critic saw too little, if they did. It explains their score, and has no part in it.
pub fn Sketch.vantage(self) -> Vantage {
  extent = verdict.extent_of(@patches)
  if extent >= verdict.good_view { return :clear }
  turned_to_them = @model.pose.panels().count(panel => faces(panel, @critic.eye()))
  if @patches.size * 4 < turned_to_them * 3 { return :blocked }
  if extent * 4 < verdict.good_view * 3 { :distant } else { :clear }
}

// The shade that there's most of, or none if the critic saw nothing.
pub fn Sketch.main_shade(self) -> Shade? {
  claim (result is none) == (verdict.extent_of(@patches) == 0)
  claim if result is some(main) {
    every other: Shade {
      verdict.extent_in(@patches, other) <= verdict.extent_in(@patches, main)
    }
  }

  if verdict.extent_of(@patches) == 0 { return none }
  Shade.all.max_by(shade => verdict.extent_in(@patches, shade))
}

// How much of what the critic saw was in this shade.
pub fn Sketch.percent_in(self, shade: Shade) -> Int {
  100 * verdict.extent_in(@patches, shade) / max(verdict.extent_of(@patches), 1)
}
