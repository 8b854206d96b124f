import unicode
import ./place { place }
import ./plan { fitting_copy, scattered, with_hedge, with_mark }

fn complaint(fragment: Str) -> Text? {
  _ = plan_in(fragment) catch refused { return refused.reason }
  none
}

test "any salon comes back from its link exactly, in letters that an address leaves alone" (
  seed: u16,
  words: Text,
) {
  var draft: Draft = scattered(seed, Int(seed) % 12 + 1)
  draft.title = "é{unicode.first_graphemes(words, 28)}"
  draft.guests[0].name = "#{unicode.first_graphemes(words, 10)}"
  for look in draft.looks().filter(it => (Int(seed) >> it) % 2 == 1) {
    draft = with_mark(draft, look, place(Int(seed) * look % 89 - 44, Int(seed) % 55 - 27))
  }

  fragment = fragment_for(draft)
  expect plan_in(fragment) == draft
  expect fragment.bytes.all(it => it is 'a'..='z' | 'A'..='Z' | '0'..='9' | '-' | '_' | '.' | '=')
}

test "a link that's cut short anywhere, or has any one letter wrong, is damaged" {
  whole = fragment_for(Draft { ..with_hedge(), title: "Zoë & Co. #1?" })
  expect plan_in(whole).title == "Zoë & Co. #1?"
  for at in 0..whole.size {
    wrong = if whole[at] == '2' { "3" } else { "2" }
    expect complaint(whole[..at]) == damaged.reason
    expect complaint("{whole[..at]}{wrong}{whole[at + 1..]}") == damaged.reason
  }
}

test "a sound link whose salon breaks a rule says which" {
  expect complaint(fragment_for(Draft { ..fitting_copy(), entrance: place(-14, 13) }))
    == "That link’s salon breaks a rule. Keep at least 1 m between the entrance and Odile."
  expect complaint(fragment_for(with_mark(fitting_copy(), 1, place(0, 28))))
    == "That link’s salon breaks a rule. Everything has to stay on the floor where she can walk."
  crowd = Draft { ..fitting_copy(), guests: List.filled(5000, fitting_copy().guests[0]) }
  expect complaint(fragment_for(crowd))
    == "That link’s salon breaks a rule. A salon has 1 to 12 critics."
}

test "anything else is damaged" (text: Text) {
  sound = "{prefix}{codec.base64_url(text.bytes)}.{checksum(text.bytes)}"
  expect complaint(text) == damaged.reason and complaint(sound) == damaged.reason
}

test "a link with too few or too many marks is damaged" {
  marks = each("[]", "[null,null,null]", "[null,null,null,null,null]")
  body = json.encode(fitting_copy()).replace("[null,null,null,null]", marks)
  expect complaint("{prefix}{codec.base64_url(body.bytes)}.{checksum(body.bytes)}")
    == damaged.reason
}
