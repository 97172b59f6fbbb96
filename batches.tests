// Builds small networks from generated inputs, for other modules' tests.

import ./catalog { Label }
import ./network { Network, deer, unreadable }
import ./sampler { Verdict }

// With so few choices, groups usually share a site, a lighting or a label with others.
pub type Pick = Int where 0 <= it <= 2
pub type Picks = List<Pick> where it.size <= 4

// Some photos of one group. Most show the label that `shown` picks, and `more` sets their number.
pub data Batch { site: Pick, lighting: Pick, label: Pick, shown: Pick, more: Pick, blurred: Pick }
pub type Batches = List<Batch> where 1 <= it.size <= 8

// What a batch's picks stand for.
pub data Recipe {
  sites: List<Text> = ["0", "1", "2"],
  lightings: List<Text> = ["day", "night", "night"],
  labels: List<Label> = [:no_animal, :animal("deer"), :animal("lynx")],
  // Each of a batch's `more` adds `scale` photos like its first, and one with the `odd` verdict.
  scale: Int = 3,
  odd: Verdict = deer,
  // The verdict on a blurred photo.
  blur: Verdict = unreadable,
}

pub fn Recipe.network(self, batches: Batches) -> Network {
  var network = Network {}
  for Batch { site, lighting, label, shown, more, blurred } in batches {
    verdicts = [(1 + @scale * more, Verdict.shows(@labels[shown])), (more, @odd), (blurred, @blur)]
    network.add(@sites[site], @labels[label], verdicts, @lightings[lighting])
  }

  network
}

pub fn Recipe.labels_of(self, picks: Picks) -> List<Label> { picks.map(pick => @labels[pick]) }
