import ./catalog { Catalog, Label, Photo }
import ./network { Network, deer, plan_of }
import ./photocheck { RecordMismatch, Survey }
import ./plan { Plan }

fn catalog_of(photos: [Photo]) -> Catalog {
  var catalog = Catalog.new()
  for photo in photos { catalog.add(photo) }
  catalog
}

fn deer_photo(id: Int) -> Photo {
  Photo { id: u64(id), site: "ridge", lighting: "day", predicted: :animal("deer") }
}

// Returns a survey that has requested so many rounds, and has all of their verdicts.
fn Network.after_rounds(self, plan: Plan, rounds: Int) -> Survey {
  var survey = Survey.new(@catalog, plan)
  for _ in 0..rounds {
    photos = survey.next_round() else panic("there are two rounds")
    for photo in photos { survey.record(photo, @truth[Int(photo)]) }
  }

  survey
}

test "a survey is refused with other photos, and resumes with its own in any order" {
  photos = List.filled_by(1000, deer_photo)
  network = Network { catalog: catalog_of(photos), truth: List.filled(1000, deer) }
  plan = plan_of(100, 10, 20, seed: 1)
  saved = network.after_rounds(plan, each(1, 2)).draws()

  report = network.survey(plan)
  unseen = photos.find_last_where(photo => report.draws.all(draw => draw.photo != photo.id))
    else panic("most photos aren't requested")
  without_one = photos[..unseen] + photos[unseen + 1..]
  elk = Label.animal("elk")
  others = each(
    photos.map(photo => Photo { ..photo, predicted: elk }),
    photos.map(photo => Photo { ..photo, site: "marsh" }),
    photos.map(photo => Photo { ..photo, lighting: "night" }),
    photos + [deer_photo(1000)],
    without_one,
    without_one + [Photo { ..photos[unseen], predicted: elk }],
  )

  expect Survey.resume(catalog_of(others), plan, saved) fails RecordMismatch {}

  var resumed = Survey.resume(catalog_of(photos.reversed()), plan, saved)
  _ = network.answer_all(edit resumed)
  expect resumed.report() == report
}
