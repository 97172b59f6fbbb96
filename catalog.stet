// The photos that a survey is about, grouped by site, lighting and predicted species.

// The caller's own number for a photo.
pub type PhotoId = u64

// Names are compared exactly, so "Lynx" and "lynx" are two species.
pub type Species = Text where not it.is_blank(), "a species needs a name"

// What a photo shows.
pub type Label = no_animal | animal(Species)

// How a label reads in a message or a split.
pub fn Label.wording(self) -> Str {
  match self {
    :no_animal => "no animal"
    :animal(species) => species
  }
}

// The message that refuses a plan or a part for listing this label.
pub fn Label.unknown_message(self) -> Text { "no photo has the predicted label \"{@wording()}\"" }

// The text that labels are sorted and hashed by. No species has an empty name, so "no animal" comes
// first. It must never change, since saved surveys' draws and fingerprints depend on it (rule 10).
pub fn Label.stable_key(self) -> Str {
  match self {
    :no_animal => ""
    :animal(species) => species
  }
}

// A photo, and the label that it was given automatically.
pub data Photo { id: PhotoId, site: Text, lighting: Text, predicted: Label }

// What the photos of one group have in common.
pub data GroupKey { site: Text, lighting: Text, predicted: Label }

pub data PhotoGroup { key: GroupKey, photos: List<PhotoId> }

// The catalog already has a photo with this id.
pub data DuplicatePhoto { id: PhotoId }

DuplicatePhoto is Shown {
  fn text(self) -> Text { "photo {@id} is already in the catalog" }
}

// The photos to sample from. It keeps little more than their ids, so millions can be added.
pub type Catalog {
  pub readonly ids: Set<PhotoId>,
  pub readonly members: Map<GroupKey, List<PhotoId>>,
}
  // Each photo is in exactly one group, once.
  claim every id: PhotoId {
    @members.values().sum(photos => photos.count_of(id)) == if @ids.has(id) { 1 } else { 0 }
  }
  claim @members.values().sum(photos => photos.size) == @ids.size
  claim every _, photos in @members { photos.size > 0 }

// The photos with this site, lighting and predicted species, in the order that they were added.
pub spec fn Catalog.photos_in(self, key: GroupKey) -> [PhotoId] {
  if @members.get(key) is some(photos) { photos } else { [] }
}

// Returns a catalog with no photos.
export fn Catalog.new() -> Catalog {
  claim result.ids.size == 0 and result.members.size == 0

  Catalog { ids: Set(), members: Map() }
}

// Adds a photo to its group. A second photo with the same id is refused, and changes nothing.
export fn Catalog.add(edit self, photo: Photo) fails DuplicatePhoto {
  claim fails == (old @ids).has(photo.id)
  claim if fails { identical(self, old self) }
  claim every id: PhotoId { @ids.has(id) == (id == photo.id or (old @ids).has(id)) }

  // **A photo joins the group of its own site, lighting and predicted species,** and no other.
  claim if succeeds {
    every key: GroupKey {
      if key.site == photo.site
          and key.lighting == photo.lighting
          and key.predicted == photo.predicted {
        @photos_in(key) == (old self).photos_in(key) + [photo.id]
      } else {
        @photos_in(key) == (old self).photos_in(key)
      }
    }
  }

  if @ids.has(photo.id) { fail DuplicatePhoto { id: photo.id } }

  key = GroupKey { site: photo.site, lighting: photo.lighting, predicted: photo.predicted }
  @ids.add(photo.id)
  @members.get_or_insert(key, []).push(photo.id)
}

// True if some photo was given this label automatically.
pub spec fn Catalog.predicts(self, label: Label) -> Bool {
  @members.keys().any(key => key.predicted == label)
}

// The number of photos, if no more than `limit` are counted in each group whose label isn't exempt.
pub spec fn Catalog.photos_within(self, limit: Int, exempt: [Label]) -> Int {
  @members.entry_list().sum(group => counted(group.key, group.value.size, limit, exempt))
}

pub spec fn counted(key: GroupKey, photos: Int, limit: Int, exempt: [Label]) -> Int {
  if exempt.has(key.predicted) { photos } else { min(photos, limit) }
}

// Lists the groups and their photos. Both are sorted, so that a seed draws the same photos whatever
// order they were added in.
pub fn Catalog.groups(self) -> List<PhotoGroup> {
  claim every id: PhotoId {
    result.sum(group => group.photos.count_of(id)) == if @ids.has(id) { 1 } else { 0 }
  }

  claim result.sum(group => group.photos.size) == @ids.size
  claim every limit: Size, exempt: List<Label> {
    result.sum(group => counted(group.key, group.photos.size, limit, exempt))
      == @photos_within(limit, exempt)
  }

  // Each group is listed once, with its own photos.
  claim result.all_distinct(group => group.key)
  claim every key, _ in @members { result.any(group => group.key == key) }
  claim every group in result {
    group.photos.size > 0 and is_permutation(group.photos, @photos_in(group.key))
  }

  var groups = @members.map((key, photos) => PhotoGroup { key, photos })

  for at in 0..groups.size {
    invariant every id: PhotoId {
      groups.sum(group => group.photos.count_of(id)) == if @ids.has(id) { 1 } else { 0 }
    }

    invariant every limit: Size, exempt: List<Label> {
      groups.sum(group => counted(group.key, group.photos.size, limit, exempt))
        == @photos_within(limit, exempt)
    }

    invariant groups.size == @members.size
    invariant every i, group in groups { group.key == @members.keys()[i] }
    invariant every group in groups {
      group.photos.size > 0 and is_permutation(group.photos, @photos_in(group.key))
    }

    groups[at].photos.sort()
  }

  groups.sort_by(
    group => (group.key.site[..], group.key.lighting[..], group.key.predicted.stable_key())
  )
  groups
}
