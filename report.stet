// What callers read about a finished survey. summary.stet fills it in.

import ./catalog { GroupKey, Label, Species }
import ./estimate { Estimate }
import ./sampler { Draw }

// What a survey found. The corrected counts of the species, of `no_animal` and of `unreadable` add
// up to `photos`.
pub data Report {
  photos: Size,
  // The share of the readable photos whose label is right, or none if no check was readable.
  accuracy: Estimate?,
  // Each species that was predicted or seen.
  species: Map<Species, LabelCount>,
  no_animal: LabelCount,
  unreadable: UnreadableCount,
  // These are in order of site, lighting and predicted species.
  groups: List<GroupReport>,
  draws: List<Draw>,
}

// What a survey found in one part of the network. Each figure means what it does in a `Report`, but
// comes from the part's own photos and checks alone.
pub data PartReport {
  photos: Size,
  checks: Size,
  accuracy: Estimate?,
  // Each species of the whole report, even if it was neither predicted nor seen in this part.
  species: Map<Species, LabelCount>,
  no_animal: LabelCount,
  unreadable: UnreadableCount,
}

// How many photos show one species, or no animal.
pub data LabelCount {
  // The photos that were given this label automatically.
  predicted: Size,
  // The checks in which a volunteer gave it.
  confirmed: Size,
  // How many of all the photos a volunteer would give it to.
  corrected: Estimate,
  // The share of the readable photos with this automatic label in which it's right, or none if no
  // check of one was readable.
  accuracy: Estimate?,
}

// True if the exact numbers are those of all the groups with this label, and all the draws with it.
pub spec fn LabelCount.is_of(self, label: Label, groups: [GroupReport], draws: [Draw]) -> Bool {
  @predicted == groups.sum(group => if group.key.predicted == label { group.photos } else { 0 })
    and @confirmed == draws.count(draw => draw.verdict == :shows(label))
}

// How many photos can't be read: among those that were checked, and among them all.
pub data UnreadableCount { confirmed: Size, corrected: Estimate }

// How one group was sampled.
pub data GroupReport {
  key: GroupKey,
  photos: Size,
  pilot_checks: Size,
  follow_up_checks: Size,
  // In the estimates, the pilot stands for this many photos, and the follow-up for the rest.
  pilot_covers: Size,
}
