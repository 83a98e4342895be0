// A night's highest seal, as it's saved.
import json { RawJson }

// It's saved as a number, or null. Anything else reads as no seal, and doesn't cost the night.
pub data SavedSeal { spares: Int? = none }

pub SavedSeal is StandIn {
  fn stand_in(self) -> RawJson { json.encode_raw(@spares) }

  fn from_stand_in(take raw: RawJson) -> SavedSeal? {
    SavedSeal { spares: json.try_decode<Int>(raw.json()) }
  }
}

// Even a seal of 0 is higher than none.
pub fn higher(one: Size?, other: Size?) -> Size? {
  claim result == one or result == other
  claim is_at_least(result, one) and is_at_least(result, other)

  max(one else return other, other else return one)
}

pub spec fn is_at_least(kept: Size?, won: Size?) -> Bool { (kept else -1) >= (won else -1) }
