// Reports on parts of the network, and compares them. A part is made of whole groups, each with a
// sample of its own.

import ./catalog { GroupKey, Label, Species }
import ./estimate { Estimate, estimate_difference, estimate_rate }
import ./report { PartReport }
import ./summary { is_total_of, species_in, strata_of, summarize_part }
import ./weighting { Sample, has_species, keys_of }

// The photos that match all three lists. A list that's none matches every photo, and a name that's
// listed twice counts once. Names are compared exactly.
pub data Part {
  sites: List<Text>? = none,
  lightings: List<Text>? = none,
  predicted: List<Label>? = none,
}

// True if the photos of the group with this key are in the part.
pub spec fn Part.has(self, key: GroupKey) -> Bool {
  (if @sites is some(sites) { sites.has(key.site) })
    and (if @lightings is some(lightings) { lightings.has(key.lighting) })
    and (if @predicted is some(labels) { labels.has(key.predicted) })
}

pub spec fn Part.own(self, samples: [Sample]) -> [Sample] {
  samples.filter(sample => @has(sample.group.key))
}

// True if each list has a name, and only names that are in some group's key.
pub spec fn Part.is_known(self, keys: [GroupKey]) -> Bool {
  are_known(@sites, keys.map(key => key.site))
    and are_known(@lightings, keys.map(key => key.lighting))
    and are_known(@predicted, keys.map(key => key.predicted))
}

spec fn are_known<T: Exact + Equal>(listed: List<T>?, known: [T]) -> Bool {
  if listed is some(names) {
    names.size > 0 and every name in names { known.has(name) }
  }
}

// The part with just this name in place of one of its lists.
pub spec fn Part.only(self, name: Name) -> Part {
  match name {
    :site(site) => Part { ..self, sites: [site] }
    :lighting(lighting) => Part { ..self, lightings: [lighting] }
    :predicted(label) => Part { ..self, predicted: [label] }
  }
}

// True if there's one piece for each name that the part's groups have, and no other.
pub spec fn names_once(
  pieces: [NamedPart],
  part: Part,
  attribute: Attribute,
  keys: [GroupKey],
) -> Bool {
  pieces.all_distinct(piece => piece.name) and every name: Name {
    pieces.any(piece => piece.name == name)
      == keys.any(key => part.has(key) and name_of(key, attribute) == name)
  }
}

// What photos are grouped by.
pub type Attribute = site | lighting | predicted

// A site, a lighting or a predicted label.
pub type Name = site(Text) | lighting(Text) | predicted(Label)

Name is Shown {
  fn text(self) -> Text {
    match self {
      :site(text) | :lighting(text) => text
      :predicted(label) => label.wording()
    }
  }
}

// The photos of a split part that have one name.
pub data NamedPart { name: Name, report: PartReport }

// Why a part was refused.
pub type BadPart =
  | empty_list(Attribute)
  // No photo of the survey has this name.
  | unknown_name(Name)

BadPart is Shown {
  fn text(self) -> Text {
    match self {
      :empty_list(:site) => "the list of sites is empty"
      :empty_list(:lighting) => "the list of lightings is empty"
      :empty_list(:predicted) => "the list of predicted labels is empty"
      :unknown_name(:site(site)) => "no photo has the site \"{site}\""
      :unknown_name(:lighting(lighting)) => "no photo has the lighting \"{lighting}\""
      :unknown_name(:predicted(label)) => label.unknown_message()
    }
  }
}

// Why two good parts weren't compared.
pub type BadComparison =
  // This many photos are in both parts.
  | shared_photos(Size)
  | zero_effort
  // This species has no row in the whole report.
  | unknown_species(Species)

BadComparison is Shown {
  fn text(self) -> Text {
    match self {
      :shared_photos(photos) => "the parts share {photos.with_noun("photo", "photos")}"
      :zero_effort => "an effort can't be 0"
      :unknown_species(species) => "the species \"{species}\" was neither predicted nor seen"
    }
  }
}

// Reports on a part of the network whose groups have these `samples`.
pub fn report_on(part: Part, samples: [Sample]) -> PartReport fails BadPart {
  claim succeeds == part.is_known(keys_of(samples))
  claim if succeeds { is_total_of(result, part.own(samples)) }
  claim if succeeds {
    every name: Species { result.species.has(name) == has_species(samples, name) }
  }

  part.check(samples)
  summarize_part(part.select(samples), species_in(samples))
}

// Reports on each name that has photos in the part, in order.
pub fn split(part: Part, attribute: Attribute, samples: [Sample]) -> List<NamedPart> fails BadPart {
  claim succeeds == part.is_known(keys_of(samples))
  claim if succeeds { names_once(result, part, attribute, keys_of(samples)) }
  claim if succeeds {
    every piece in result {
      is_total_of(piece.report, part.only(piece.name).own(samples))
    }
  }

  claim if succeeds {
    every piece in result {
      every name: Species { piece.report.species.has(name) == has_species(samples, name) }
    }
  }

  part.check(samples)
  species = species_in(samples)
  by_name = part.select(samples).group_by(sample => name_of(sample.group.key, attribute))

  var pieces = by_name.map((name, own) => NamedPart { name, report: summarize_part(own, species) })
  prove every name, own in by_name { own == part.only(name).own(samples) } by {
    prove part.has(own[0].group.key) and name_of(own[0].group.key, attribute) == name
    only_narrows(part, attribute, own[0].group.key, samples)
  }

  prove every name: Name {
    by_name.has(name)
      == keys_of(samples).any(key => part.has(key) and name_of(key, attribute) == name)
  }

  prove every name: Name { pieces.any(piece => piece.name == name) == by_name.has(name) }
  prove every piece in pieces {
    by_name.has(piece.name) and is_total_of(piece.report, by_name[piece.name])
  }

  prove every piece in pieces {
    every name: Species { piece.report.species.has(name) == species.has(name) }
  }

  pieces.sort_by(piece => piece.name.order())
  pieces
}

// Asking for just one of the part's names picks the part's groups that have that name.
proof fn only_narrows(part: Part, attribute: Attribute, key: GroupKey, samples: [Sample]) {
  require part.has(key)

  spec name = name_of(key, attribute)
  claim part.only(name).own(samples)
    == part.own(samples).filter(sample => name_of(sample.group.key, attribute) == name)

  prove every other: GroupKey {
    part.only(name).has(other) == (part.has(other) and name_of(other, attribute) == name)
  }
}

// A key to sort one attribute's names by.
fn Name.order(self) -> Str {
  match self {
    :site(text) | :lighting(text) => text
    :predicted(label) => label.stable_key()
  }
}

// Estimates the first part's photos of `label` per unit of its effort, minus the second's.
pub fn compare(
  first: Part,
  first_effort: u64,
  second: Part,
  second_effort: u64,
  label: Label,
  samples: [Sample],
) -> Estimate fails BadPart | BadComparison {
  claim succeeds
    == (first.is_known(keys_of(samples))
      and second.is_known(keys_of(samples))
      and not samples.any(
        sample => sample.group.photos > 0
          and first.has(sample.group.key)
          and second.has(sample.group.key)
      )
      and first_effort > 0
      and second_effort > 0
      and if label is :animal(name) { has_species(samples, name) })

  first.check(samples)
  second.check(samples)
  (in_first, in_second) = (first.select(samples), second.select(samples))

  in_both = second.select(in_first).sum(sample => sample.group.photos)
  if in_both > 0 { fail BadComparison.shared_photos(in_both) }
  if first_effort == 0 or second_effort == 0 { fail BadComparison.zero_effort }
  if label is :animal(name) and not species_in(samples).has(name) {
    fail BadComparison.unknown_species(name)
  }

  estimate_difference(
    estimate_rate(strata_of(:shows(label), in_first), first_effort),
    estimate_rate(strata_of(:shows(label), in_second), second_effort),
  )
}

// Refuses what's probably a slip, and would otherwise pass for a part with no animals in it.
fn Part.check(self, samples: [Sample]) fails BadPart {
  claim succeeds == @is_known(keys_of(samples))

  for attribute in Attribute.all {
    names = @listed(attribute) else continue
    if names.is_empty() { fail :empty_list(attribute) }

    known = Set.of(samples.map(sample => name_of(sample.group.key, attribute)))
    if names.first_where(name => not known.has(name)) is some(name) { fail :unknown_name(name) }
  }
}

fn Part.listed(self, attribute: Attribute) -> List<Name>? {
  match attribute {
    :site => (try @sites).map(site => Name.site(site))
    :lighting => (try @lightings).map(lighting => Name.lighting(lighting))
    :predicted => (try @predicted).map(label => Name.predicted(label))
  }
}

fn name_of(key: GroupKey, attribute: Attribute) -> Name {
  match attribute {
    :site => :site(key.site)
    :lighting => :lighting(key.lighting)
    :predicted => :predicted(key.predicted)
  }
}

// Returns the samples of the groups that are in the part.
fn Part.select(self, samples: [Sample]) -> List<Sample> {
  claim result == @own(samples)

  // A list may have thousands of names, so it isn't searched for each group.
  sites = @sites.map(names => Set.of(names))
  lightings = @lightings.map(names => Set.of(names))
  labels = @predicted.map(names => Set.of(names))
  samples.filter(sample => {
    key = sample.group.key
    allows(sites, key.site) and allows(lightings, key.lighting) and allows(labels, key.predicted)
  })
}

fn allows<T: Key>(listed: Set<T>?, name: T) -> Bool {
  if listed is some(names) { names.has(name) } else { true }
}
