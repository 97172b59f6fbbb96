import ./network { catalog_of }

fn photo(id: PhotoId, site: Str, lighting: Str, predicted: Label) -> Photo {
  Photo { id, site, lighting, predicted }
}

test "site, lighting and predicted species each set a group apart" {
  catalog = catalog_of([
    photo(6, "river", "day", :animal("deer")),
    photo(2, "ridge", "day", :animal("deer")),
    photo(3, "river", "night", :animal("deer")),
    photo(4, "river", "day", :animal("boar")),
    photo(5, "river", "day", :no_animal),
    photo(1, "river", "day", :animal("deer")),
  ])

  expect catalog.groups().map(group => group.photos) == [[2], [5], [4], [1, 6], [3]]
  expect catalog.groups()[4].key
    == GroupKey { site: "river", lighting: "night", predicted: :animal("deer") }
}

test "words that differ only in case or spacing are different groups" {
  catalog = catalog_of([
    photo(1, "river", "day", :animal("deer")),
    photo(2, each("River", "river "), "day", :animal("deer")),
    photo(3, "river", each("Day", " day"), :animal("deer")),
    photo(4, "river", "day", :animal(each("Deer", "deer "))),
  ])

  expect catalog.groups().size == 4
}

test "an id that's already there is refused, even in another group" {
  var catalog = catalog_of([photo(7, "river", "day", :no_animal)])
  expect catalog.add(photo(7, "ridge", "night", :no_animal)) fails DuplicatePhoto { id: 7 }
  expect catalog.groups().map(group => group.photos) == [[7]]
}

test "the order in which photos are added doesn't matter" (keys: List<GroupKey>) {
  // Each key is used twice, so that its group has an order to get wrong.
  var photos = List<Photo>()
  for id, key in keys + keys {
    photos.push(photo(u64(id), key.site, key.lighting, key.predicted))
  }

  expect catalog_of(photos).groups() == catalog_of(photos.reversed()).groups()
}
