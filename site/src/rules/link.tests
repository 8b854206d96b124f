import unicode
import ./place { place }
import ./plan { fitting_copy, scattered, with_hedge }

fn complaint(fragment: Str) -> Text? {
  _ = plan_in(fragment) catch refused { return refused.reason }
  none
}

test "any salon comes back from its link exactly, in letters that an address leaves alone" (
  seed: u16,
  words: Text,
) {
  var draft: Draft = scattered(seed, Int(seed) % 12 + 1)
  draft.title = "é{unicode.first_graphemes(words, 28)}"
  draft.guests[0].name = "#{unicode.first_graphemes(words, 10)}"
  fragment = fragment_for(draft)
  expect plan_in(fragment) == draft
  expect fragment.bytes.all(it => it is 'a'..='z' | 'A'..='Z' | '0'..='9' | '-' | '_' | '.' | '=')
}

test "a link that's cut short anywhere, or has any one letter wrong, is damaged" {
  whole = fragment_for(Draft { ..with_hedge(), title: "Zoë & Co. #1?" })
  expect plan_in(whole).title == "Zoë & Co. #1?"
  for at in 0..whole.size {
    wrong = if whole[at] == '2' { "3" } else { "2" }
    expect complaint(whole[..at]) == damaged.reason
    expect complaint("{whole[..at]}{wrong}{whole[at + 1..]}") == damaged.reason
  }
}

test "a sound link whose salon breaks a rule says which" {
  expect complaint(fragment_for(Draft { ..fitting_copy(), entrance: place(-14, 13) }))
    == "That link’s salon breaks a rule. Keep at least 1 m between the entrance and Odile."
  crowd = Draft { ..fitting_copy(), guests: List.filled(5000, fitting_copy().guests[0]) }
  expect complaint(fragment_for(crowd))
    == "That link’s salon breaks a rule. A salon has 1 to 12 critics."
}

test "anything else is damaged" (text: Text) {
  sound = "{prefix}{codec.base64_url(text.bytes)}.{checksum(text.bytes)}"
  expect complaint(text) == damaged.reason and complaint(sound) == damaged.reason
}
