// Which of a film's pictures the player has found, and which are left.
import ./film { Film }
import ./pictures { Picture, Pictures, are_all_pictures_of, are_pictures_of, finishes, picture_of }
import ./seams { Seams }

pub type Collection { pub readonly found: Pictures, pub readonly missing: Pictures }

pub fn Collection.new(all: Pictures, take found: Pictures) -> Collection {
  claim identical(result.found, found)
  claim every picture: Picture {
    result.missing.get(picture) == if found.has(picture) { none } else { all.get(picture) }
  }

  Collection { missing: all.filter((picture, _) => not found.has(picture)), found }
}

pub fn Collection.total(self) -> Int { @found.size + @missing.size }

pub fn Collection.count_in_words(self) -> Text {
  "Found {@found.size} of {@total().with_noun("picture", "pictures")}"
}

// The seams that the hints draw. The maker's picture is first in line, for as long as it's missing.
pub fn Collection.hinted(self, film: Film) -> Seams {
  if @missing.is_empty() { film.solution } else { @missing.value_at(0) }
}

// If the count says that a picture is left, some seams make it, and the hints draw such seams. If
// it says that none is, no seams make a new one. No picture is counted twice.
pub proof fn the_count_is_true(film: Film, all: Pictures, found: Pictures) {
  require are_all_pictures_of(all, film) and are_pictures_of(found, film)

  spec collection = Collection(all, found)
  claim are_pictures_of(collection.missing, film)
  claim every picture, _ in collection.missing { not found.has(picture) }
  claim every seams: Seams {
    if finishes(seams, film) {
      found.has(picture_of(seams, film)) or collection.missing.has(picture_of(seams, film))
    }
  }

  claim (found.size < collection.total()) == (any seams: Seams {
    finishes(seams, film) and not found.has(picture_of(seams, film))
  })

  claim finishes(collection.hinted(film), film)
  claim if found.size < collection.total() {
    not found.has(picture_of(collection.hinted(film), film))
  }
}
