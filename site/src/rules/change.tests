import ./marks
import ./plan { copy_of, fitting_copy, huddled, scattered, with_hedge, with_mark }

test "a hedge can be exactly 1 m from Odile, and no nearer" {
  expect changed(with_hedge(), :move(:piece(0), place(-8, 14))).pieces[0].at == place(-8, 14)
  expect refusal(with_hedge(), :move(:piece(0), place(-8, 15)))
    == "Keep at least 1 m between a hedge and Odile."
  expect refusal(with_hedge(), :move(:entrance, place(-10, 1)))
    == "Keep at least 1 m between the entrance and a hedge."
}

test "the chandelier may hang over anything" {
  for at in with_hedge().standing() {
    expect changed(with_hedge(), :move(:lamp, at)) == Draft { ..with_hedge(), lamp: at }
  }
}

test "everything can go to a corner of the floor, and no further" {
  for thing in things_in(with_hedge()) {
    after = changed(with_hedge(), :move(thing, place(44, -27)))
    expect thing.place_in(after, marks.places_in(after, [])) == place(44, -27)
    for beyond in [place(45, -27), place(44, -28), place(-45, 0), place(0, 28)] {
      expect refusal(with_hedge(), :move(thing, beyond))
        == "Everything has to stay on the floor where she can walk."
    }
  }
}

test "a fifth critic can't join a look, or take another's name" {
  five = changed(huddled(), :add_guest)
  fifth = five.guests[4]
  expect refusal(five, :replace_guest(4, Guest { ..fifth, look: 3 }))
    == "Look 3 can’t have more than 4 critics."
  expect refusal(five, :replace_guest(4, Guest { ..fifth, look: 5 })) == "The looks go from 1 to 4."
  for name in ["Odile", " ODILE "] {
    expect refusal(five, :replace_guest(4, Guest { ..fifth, name }))
      == "Only one critic can be named Odile."
  }
}

test "a salon fills up to twelve critics and four pieces, and empties down to one critic" {
  var draft: Draft = fitting_copy()
  for _ in 0..8 { draft = changed(draft, :add_guest) }
  for kind in Furnishing.all[..] + Furnishing.all { draft = changed(draft, :add_piece(kind)) }
  expect refusal(draft, :add_guest) == "A salon has 1 to 12 critics."
  expect refusal(draft, :add_piece(:column)) == "A salon has at most 4 hedges and columns."
  expect things_in(draft)[11..].map(thing => thing.label_in(draft)) == [
    "Priya", "Column 1", "Hedge 1", "Column 2", "Hedge 2", "Entrance", "Chandelier", "Mark 1",
    "Mark 2", "Mark 3", "Mark 4",
  ]

  draft = changed(draft, :remove_piece(0))
  expect draft.pieces.map(it => it.kind.label) == ["hedge", "column", "hedge"]
  for _ in 0..11 { draft = changed(draft, :remove_guest(0)) }
  expect draft.guests.map(it => it.name) == ["Priya"]
  expect refusal(draft, :remove_guest(0)) == "A salon has 1 to 12 critics."
}

test "there's room for a twelfth critic, however the others are spread" (seed: u16) {
  expect changed(scattered(seed, 11), :add_guest).guests.size == 12
}

expect changed(copy_of(:opera), :retitle(" Zoë & Co. #1? ")).title == "Zoë & Co. #1?"

test "a mark can be put on anyone, and anything can be put on a mark" {
  odile = with_hedge().guests[0].seat
  marked = changed(with_hedge(), :move(:mark(2), odile))
  expect marked == with_mark(with_hedge(), 2, odile)
  expect changed(marked, :hand_back(2)) == with_hedge()

  central = with_mark(with_hedge(), 1, place(8, 3))
  expect changed(central, :move(:piece(0), place(8, 3))).placed == central.placed
}

test "a look forgets its placed mark when it loses its last critic, and not before" {
  marked = with_mark(with_mark(fitting_copy(), 2, place(12, -12)), 3, place(-12, -12))
  only_third = with_mark(fitting_copy(), 3, place(-12, -12)).placed
  expect changed(marked, :remove_guest(1)).placed == only_third
  expect changed(marked, :replace_guest(1, Guest { ..marked.guests[1], look: 4 })).placed
    == only_third
  expect changed(marked, :remove_guest(3)).placed == marked.placed
}
