// Which of a film's pictures the player has found, and which are left.
import ./film { Film }
import ./pictures { Pictures }
import ./seams { Seams }

pub type Collection { pub readonly found: Pictures, pub readonly missing: Pictures }

pub fn Collection.new(all: Pictures, take found: Pictures) -> Collection {
  Collection { missing: all.filter((picture, _) => not found.has(picture)), found }
}

pub fn Collection.total(self) -> Int { @found.size + @missing.size }

pub fn Collection.count_in_words(self) -> Text {
  "Found {@found.size} of {@total().with_noun("picture", "pictures")}"
}

// The seams that the hints draw. The maker's picture is first in line, for as long as it's missing.
pub fn Collection.hinted(self, film: Film) -> Seams {
  if @missing.is_empty() { film.solution } else { @missing.value_at(0) }
}
