import test_tabs { css, wait }
import ../helpers/on_stage { click_floor }
import ../helpers/pixels { Picture, Rgb, read_png }
import ../helpers/playing { begun, in_lobby, longest_show, save_sketches, watch }
import ./sketchbook { check_page, garden_counts, garden_sketches }

test "every card is on the sheet, and none covers another" {
  count = each(1..=30)
  corners = List.filled_by(count, index => corner(index % columns(count), index / columns(count)))
  for index, at in corners {
    expect (at + card_size).max(size_for(count)) == size_for(count)
    expect corners[..index].all(it => (at.x - it.x).abs() > 240.0 or (at.y - it.y).abs() > 322.0)
  }
}

test "each card of the saved picture has its own critic's sketch" with test_tabs {
  set_time_limit(120s)
  tab = begun(title: "The Winter Garden")
  tab.set_frame_rate(5)
  wait(37s)
  picture = read_png(save_sketches(tab).body)
  expect (picture.width, picture.height) == (2160, 1552)

  // Seven cards go in rows of four, at twice their size.
  var counts = List<(Int, Int)>(), signatures = Set<List<Rgb>>()
  for index, sketch in garden_sketches() {
    (left, top) = (48.0 + 528.0 * F64(index % 4), 168.0 + 692.0 * F64(index / 4))
    counts.push(check_page(sketch, at => picture.at(left + 2.0 * at.x, top + 2.0 * at.y)))
    signatures.add(List.filled_by(120, x => picture.at(left + 340.0 + F64(x), top + 510.0)))
  }

  expect counts == garden_counts

  // This can't read a name, but a line through each signature shows that no two are alike.
  expect signatures.size == 7

  // Noor saw nothing, so there's no color anywhere on the third page.
  for y in 168..168 + 540 {
    for x in 1104..1104 + 480 {
      (red, green, blue) = picture.at(F64(x), F64(y))
      expect max(red, max(green, blue)) - min(red, min(green, blue)) < 40
    }
  }
}

test "a sketch from arm's length stays on its own card" with test_tabs {
  set_time_limit(120s)
  tab = begun(title: "The Opera Foyer")
  tab.set_frame_rate(5)

  // She twirls right up against Otto, and has a hand over his head as he looks.
  click_floor(tab, spot(-3.5, -0.8))
  wait(3s)
  click_floor(tab, spot(-4.2, -0.89))
  tab.key_down("space")
  wait(37s)
  picture = read_png(save_sketches(tab).body)
  above_cards = List.filled_by(picture.width, x => picture.at(F64(x), 166.0))
  expect above_cards.count(rgb => rgb != (29, 21, 35)) == 0
}

// How far from the left of its card a caption starts and ends. Ink in the gaps on either side of
// the card counts too.
fn caption_ends(picture: Picture, column: Int, row: Int) -> (Int, Int) {
  (left, top) = (48 + 528 * column, 168 + 692 * row)
  inked = List.filled_by(528, x => x - 24).filter(x => {
    blank: Rgb = if 0 <= x < 480 { (246, 238, 221) } else { (29, 21, 35) }
    List.filled_by(40, y => picture.at(F64(left + x), F64(top + 544 + y))).any(it => it != blank)
  })

  (inked[0] / 2, inked[inked.size - 1] / 2)
}

test "the longest caption fits its card, on a phone and in the saved picture" with test_tabs {
  set_time_limit(120s)
  tab = begun()
  tab.set_frame_rate(5)
  click_floor(tab, spot(-4.2, 1.1))
  wait(37s)
  tab.resize(360, 640)
  expect tab.texts(css("h4"))[0] == "Evening gown in turquoise and sapphire"
  expect not tab.overflows_horizontally(css("figure, figcaption, h4, .score"))

  (start, end) = caption_ends(read_png(save_sketches(tab).body), 0, 0)
  expect 6 <= start <= 12 and 228 <= end <= 234
}

test "in the saved picture, Stella's caption has a second shade and Amara's doesn't"
    with test_tabs {
  set_time_limit(120s)
  tab = in_lobby(title: "The Midnight Ball")
  watch(tab, time: longest_show)
  picture = read_png(save_sketches(tab).body)

  // This can't read them. Amara's is "Evening gown in emerald", and Stella's adds "gold and".
  (stella, amara) = (caption_ends(picture, 0, 2), caption_ends(picture, 1, 1))
  expect 6 <= stella.0 < amara.0 and amara.1 < stella.1 <= 234
}
