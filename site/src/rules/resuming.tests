import ./edition { edition_of }
import ./helpers { Act, Piece, edited, work_of }
import ./place { Standing }

fn standings_at(place: Place) -> List<Str> { place.surviving().map(it => place.standing(it).name) }

test "each reading comes back as it was judged, and each remark as it was written" (
  copies: List<List<Piece>>,
  acts: List<Act>,
) {
  work = edited(copies, acts)
  resumed = resume(edition_of(work))
  expect resumed.places.map(it => standings_at(it)) == work.places.map(it => standings_at(it))
  expect resumed.places.map(it => it.remark) == work.places.map(it => it.remark)
}

test "a label that no verdict could give is refused" {
  var work = work_of(["ka kha ga", "ka khi ga", "ka khi/ ga", "ka kha/ ga"])
  work.decide(0, Verdict { printed: "kha " })
  sound = edition_of(work)
  expect standings_at(resume(sound).places[0]) == ["printed", "rejected", "rejected", "spelling"]
  for i, variant in sound.entries[0].variants {
    for standing in Standing.all.filter(it => it != variant.standing) {
      var edition = copy sound
      edition.entries[0].variants[i].standing = standing
      expect resume(edition) fails Damaged { .. }
    }
  }
}

test "an edition whose copies share a letter is refused" {
  var edition = edition_of(work_of(["ka", "ki"]))
  edition.witnesses[1].siglum = "A"
  expect resume(edition) fails Damaged { .. }
}
