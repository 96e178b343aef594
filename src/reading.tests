// Reads the parts of a screen back from its text.
import extra/tui { Frame }

// Returns a patroller's lane, without its blanks and dashes.
pub fn lane(shown: Str, name: Str) -> Text {
  row = shown.lines().first_where(line => line.trim_prefix("▸").trim().starts_with(name))
  (row else panic("there's no such lane")).replace(" ", "").replace("╌", "")
}

// Returns the ruler above the lanes, which ends at dusk.
pub fn ruler(shown: Str) -> Text {
  (shown.lines().first_where(line => line.contains("─┴─")) else panic("there's no ruler")).trim()
}

// Returns the menu's chosen row, without the map beside it.
pub fn chosen_row(shown: Str) -> Text {
  row = shown.lines().first_where(line => line.starts_with(" ▸ ")) else panic("no row is chosen")
  row.char_list()[3..30].map(char => "{char}").join("").words().list().join(" ")
}

// Checks that the map is on the screen whole, with its top left corner at this column and row.
pub fn expect_map(shown: Str, corner: (Size, Size), map: Frame) {
  for row, line in map.text().lines() {
    cells = shown.lines()[corner.1 + row].pad_end(80).char_list()[corner.0..][..map.columns]
    expect cells == line.pad_end(map.columns).char_list()
  }
}

// The keys' own row has two ellipses, and any other marks words that were cut short.
pub fn has_words_cut_short(shown: Str) -> Bool { shown.replace("a b… 1 2…", "").contains("…") }
