// The shows that can be played, from the easiest to the hardest.
import json { Json }
import ./color { Shade }
import ./salon { Bar, Critic, Prop, Salon }
import ./space { point, spot }

pub table Venue | title: Str          | advice: Str {
  fitting       | "The Fitting Room"  | "Each circle shows the dress from that seat. Twirling shifts the colors."
  morning       | "The Morning Salon" | "The colors run furthest for those on the chandelier’s side of her."
  garden        | "The Winter Garden" | "Nobody can judge what a hedge is hiding."
  opera         | "The Opera Foyer"   | "From a high seat, or from very close, the colors run back toward ruby."
  midnight      | "The Midnight Ball" | "Walking lifts the skirt behind her, and flattens it in front."
}

pub Venue is Json

pub fn Venue.next(self) -> Venue? { Venue.all.get(Int(self) + 1) }

pub fn Venue.salon(self) -> Salon {
  match self {
    :fitting => fitting_room()
    :morning => morning_salon()
    :garden => winter_garden()
    :opera => opera_foyer()
    :midnight => midnight_ball()
  }
}

fn critic(bar: Bar, name: Str, favorite: Shade, x: F64, y: F64, dais: F64 = 0.0) -> Critic {
  Critic { name, favorite, seat: spot(x, y), bar, dais }
}

fn fitting_room() -> Salon {
  Salon {
    lamp: point(2.4, 0.4, 3.4),
    entrance: spot(-0.6, -0.4),
    marks: [spot(-0.6, 0.0), spot(1.2, -1.2), spot(-0.8, 0.4)],
    critics: [
      critic(7, "Odile", :sapphire, -1.4, 2.2),
      critic(14, "Bruno", :violet, 4.1, 1.6),
      critic(22, "Colette", :turquoise, -3.2, -0.2),
      critic(22, "Anselm", :ruby, 2.4, -1.0),
    ],
  }
}

fn morning_salon() -> Salon {
  Salon {
    lamp: point(-0.4, 0.8, 3.4),
    entrance: spot(0.0, -0.6),
    marks: [spot(-3.2, 0.4), spot(2.4, -0.4), spot(0.4, -0.8)],
    critics: [
      critic(7, "Margot", :gold, -4.2, 0.9),
      critic(7, "Idris", :sapphire, -0.9, -1.9),
      critic(14, "Yuki", :violet, 1.1, 2.3),
      critic(14, "Felix", :emerald, 4.2, -0.6),
      critic(21, "Sabine", :ruby, -1.7, 1.9),
      critic(21, "Tomas", :turquoise, 2.0, -1.9),
    ],
  }
}

fn winter_garden() -> Salon {
  Salon {
    lamp: point(-3.0, 0.6, 3.4),
    entrance: spot(0.2, -1.8),
    marks: [spot(0.4, -0.4), spot(-3.6, -0.4), spot(0.0, -1.2)],
    critics: [
      critic(7, "Iris", :turquoise, 4.3, 0.6),
      critic(7, "Basil", :violet, 0.6, 2.4),
      critic(14, "Noor", :emerald, -4.3, 1.5),
      critic(14, "Linus", :gold, -3.6, -1.8),
      critic(22, "Hazel", :ruby, -1.6, 1.8),
      critic(22, "Emeka", :turquoise, 2.9, -1.9),
      critic(22, "Flora", :violet, -1.7, -2.2),
    ],
    props: [
      Prop { kind: :hedge, at: spot(2.6, 1.7) },
      Prop { kind: :hedge, at: spot(-2.6, 0.1) },
      Prop { kind: :hedge, at: spot(1.4, -0.9) },
    ],
  }
}

fn opera_foyer() -> Salon {
  Salon {
    lamp: point(0.9, 0.3, 3.4),
    entrance: spot(0.0, -0.8),
    marks: [spot(-2.8, 0.8), spot(3.2, 1.2), spot(-0.8, 0.0)],
    critics: [
      critic(8, "Aida", :gold, -4.0, 2.2, dais: 0.8),
      critic(8, "Otto", :emerald, -4.3, -0.9),
      critic(8, "Mimi", :sapphire, -0.9, -2.2),
      critic(16, "Tosca", :ruby, 4.0, 2.2, dais: 0.8),
      critic(16, "Rafael", :emerald, 4.3, -0.9),
      critic(16, "Lulu", :turquoise, 1.0, -2.2),
      critic(24, "Norma", :sapphire, 0.0, 2.5, dais: 0.8),
      critic(24, "Igor", :turquoise, -2.7, -1.9),
      critic(24, "Carmen", :violet, 2.7, -1.9),
    ],
    props: [
      Prop { kind: :column, at: spot(-1.9, 1.9) },
      Prop { kind: :column, at: spot(1.9, 1.9) },
    ],
  }
}

fn midnight_ball() -> Salon {
  Salon {
    lamp: point(-2.2, 0.5, 3.4),
    entrance: spot(0.4, -0.2),
    marks: [spot(2.0, -0.4), spot(-2.8, 0.8), spot(2.0, 1.6), spot(-0.4, 0.8)],
    critics: [
      critic(7, "Vesper", :sapphire, 4.3, 1.0),
      critic(7, "Kasimir", :turquoise, 3.8, -1.7),
      critic(7, "Selene", :ruby, 1.2, 2.4),
      critic(13, "Lucian", :gold, -4.3, -0.7),
      critic(13, "Nyx", :ruby, -4.0, 2.2, dais: 0.8),
      critic(13, "Amara", :emerald, -1.1, -2.2),
      critic(19, "Orson", :gold, 3.0, 2.4, dais: 0.8),
      critic(19, "Leila", :violet, 0.7, -2.2),
      critic(26, "Stella", :emerald, -0.6, 2.5, dais: 0.8),
      critic(26, "Dmitri", :sapphire, -2.2, 2.1),
      critic(26, "Esme", :violet, -2.8, -1.7),
      critic(26, "Hugo", :turquoise, 2.3, -1.7),
    ],
  }
}
