// What a caller saves of a survey, so that it can be resumed, and only as the survey that it was.

import xxh
import ./plan { Plan }
import ./sampler { Draw, Pool }

// A survey as it stood when it was saved. It doesn't grow with the photos that weren't requested.
pub data SavedSurvey {
  // A checksum of every photo's id, site, lighting and predicted label.
  fingerprint: u64,
  plan: Plan,
  // These may be stored in any order, and a verdict that comes in later may be filled in.
  draws: List<Draw>,
}

// Why a saved survey wasn't resumed. If several of these apply, it's the first.
pub type Mismatch =
  // A photo was added or removed, or has another site, lighting or predicted label.
  | other_photos
  // The budget, pilot, minimum, seed or listed labels differ.
  | other_plan
  // The rest is right, but the draws are damaged or come from another survey.
  | other_draws

Mismatch is Shown {
  fn text(self) -> Text {
    match self {
      :other_photos => "the survey was saved with other photos"
      :other_plan => "the survey was saved with another plan"
      :other_draws => "the saved draws aren't the ones that these photos and this plan lead to"
    }
  }
}

// Returns a checksum of pools that haven't been drawn from. They're sorted, so the order in which
// the photos were added doesn't matter. Callers store it, so it must never change.
pub fn fingerprint_of(pools: [Pool]) -> u64 {
  var hash = xxh.Xxh64.new(), bytes = List<u8>()
  for Pool { key, undrawn, .. } in pools {
    // Each name and list has its size first, so that it can't run into the next.
    for name in [key.site[..], key.lighting[..], key.predicted.stable_key()] {
      hash.add(u64(name.size).le_bytes())
      hash.add(name)
    }

    hash.add(u64(undrawn.size).le_bytes())

    // Adding the ids one at a time would take several times as long.
    for ids in undrawn.chunks(1024) {
      bytes.clear()
      for id in ids { bytes.put_le64(id) }
      hash.add(bytes)
    }
  }

  hash.digest()
}
