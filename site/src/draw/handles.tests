import ../rules/place { place }
import ../rules/plan { fitting_copy }

fn taken(places: [Place], pixel: Spot) -> Thing? {
  marks = Map.of(List.filled_by(places.size, it => it), index => (index + 1, places[index]))
  grip_at(fitting_copy(), marks, Circles.fitted_to(fitting_copy().salon()), pixel, 10.0)?.thing
}

fn pixel_of(at: Place) -> Spot { balcony.project(above(at.spot(), 0.0)) }

test "marks that are close together can each be picked up, and a shared label takes the earliest" {
  for places in [
    [place(8, 3), place(9, 3), place(8, 2)],
    [place(8, 3), place(8, -2), place(-6, 0)],
  ] {
    expect places.map(at => taken(places, pixel_of(at)))
      == [1, 2, 3].map(it => some(Thing.mark(it)))
  }

  shared = [place(-30, -20), place(8, 3), place(8, 3)]
  for offset in [spot(0.0, 0.0), spot(18.0, -11.0), spot(-28.0, 30.0), spot(28.0, 30.0)] {
    expect taken(shared, pixel_of(place(8, 3)) + offset) == Thing.mark(2)
  }
}

test "she and the chandelier's star can still be picked up with a mark on them" {
  places = [place(-6, -4), place(24, 4)]
  expect taken(places, balcony.project(point(-0.6, -0.4, 0.8))) == Thing.entrance
  expect taken(places, pixel_of(place(20, 4))) == Thing.lamp
}
