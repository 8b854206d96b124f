// A whole salon, as the part of an address that follows the #. It has the marks that were placed by
// hand, and the others are always searched for afresh.
import codec
import crc
import json
import ./plan { Draft, Plan, Refusal, checked }

const prefix = "salon="

const damaged = Refusal {
  reason: "That link is damaged. Ask for it again, or play one of these shows.",
}

pub fn fragment_for(draft: Draft) -> Text {
  body = json.encode(draft)
  "{prefix}{codec.base64_url(body.bytes)}.{checksum(body.bytes)}"
}

// Without this, a link with one letter wrong could open as some other salon.
fn checksum(body: [u8]) -> Text { "{crc.crc32(0, body)}" }

// Fails with a Refusal if the link is damaged, or its salon breaks a rule.
pub fn plan_in(fragment: Str) -> Plan {
  draft = draft_in(fragment) else fail damaged
  checked(draft) catch refused {
    fail Refusal { reason: "That link’s salon breaks a rule. {refused.reason}" }
  }
}

// A salon comes back from its link exactly as it was arranged.
pub proof fn comes_back(plan: Plan) { claim draft_in(fragment_for(plan)) == plan }

fn draft_in(fragment: Str) -> Draft? {
  (packed, sum) = (try fragment.strip_prefix(prefix)).cut('.')
  body = try codec.from_base64_exact(packed.bytes, codec.base64_url_safe)
  if checksum(body) != try sum { return none }
  json.try_decode<Draft>(try body.utf8())
}
