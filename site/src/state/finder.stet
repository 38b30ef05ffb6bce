// The entries that someone is looking for, by their words or by their kind. None of them is folded.
import text_search

import ../rules/stepping { Direction }
import ./viewer

pub type Wanted = nothing | words(Text) | kind(Size)

pub var wanted = Wanted.nothing

pub live words: Text = if @wanted is :words(typed) { typed } else { "" }
pub live matches = find_matches()
pub live match_count = @matches.count(is_match => is_match)

// Each entry's text without case or accents. It's only worked out at the first search.
live searchable = searchable_entries()

fn searchable_entries() -> List<Text> {
  log = viewer.log
  log.entries.map(entry => text_search.fold(log.lines[entry.start..entry.end].join("")))
}

fn find_matches() -> List<Bool> {
  match @wanted {
    :nothing => List.filled(viewer.log.entries.size, false)
    :kind(id) => viewer.log.census.kind_of.map(kind => kind == id)
    :words(typed) => {
      needle = text_search.fold(typed)
      @searchable.map(text => text.contains(needle))
    }
  }
}

pub fn search(typed: Str) {
  @wanted = if typed.is_empty() { :nothing } else { :words(typed) }
  viewer.keep_place()
}

pub fn toggle_kind(id: Size) {
  if @wanted == :kind(id) { return search("") }
  @wanted = :kind(id)
  viewer.go_to(viewer.log.census.kinds[id].first)
}

// Goes to the next match, starting again from the other end after the last.
pub fn step(direction: Direction) {
  onward = stepping.next(@matches, viewer.selected, direction)
  viewer.go_to(onward else stepping.next(@matches, none, direction) else return)
}
