// The two bookmarks.

pub table Bookmark | letter: Str {
  a                | "A"
  b                | "B"
}

pub var places = Map<Bookmark, Size>()

pub live pair: (Size, Size)? = both_places()

fn both_places() -> (Size, Size)? { (try @places.get(:a), try @places.get(:b)) }

// Moves a bookmark to an entry, or removes it if it's there already.
pub fn toggle(bookmark: Bookmark, entry: Size) {
  if @places.get(bookmark) == entry {
    _ = @places.swap_remove(bookmark)
  } else {
    @places[bookmark] = entry
  }
}

pub fn set_both(one: Size, other: Size) {
  @places[:a] = min(one, other)
  @places[:b] = max(one, other)
}

pub fn clear() { @places.clear() }
