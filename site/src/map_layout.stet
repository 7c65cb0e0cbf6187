// Where things go on the map, in its own units. Each name is given room that no other can use.
import unicode
import ./rules/town { Corner, Town, blocks_across, blocks_down }

pub const block_width = 64
pub const block_height = 50

pub fn x_of(corner: Corner) -> Int { corner.x * block_width }

pub fn y_of(corner: Corner) -> Int { corner.y * block_height }

fn corners_of(town: Town) -> List<Corner> { town.places().map(place => town.corner_of(place)) }

pub data Edges { left: Int, right: Int, top: Int, bottom: Int }

// The map reaches this far beyond the first and last avenues that it shows. There's more on the
// right, since that's the side where the words beside a marker go.
const left_border = 50
const right_border = 100

// It reaches this far above the first street and below the last, and further if there are names
// under the last.
const street_border = 30
const extra_for_names = 8

// No numbered day has a place on an outermost avenue, so each is only shown if it has one.
pub fn edges_of(town: Town) -> Edges {
  corners = corners_of(town)
  first = if corners.any(corner => corner.x == 0) { 0 } else { 1 }
  last = blocks_across - if corners.any(corner => corner.x == blocks_across) { 0 } else { 1 }
  extra = if corners.any(corner => corner.y == blocks_down) { extra_for_names } else { 0 }
  Edges {
    left: first * block_width - left_border,
    right: last * block_width + right_border,
    top: -street_border,
    bottom: blocks_down * block_height + street_border + extra,
  }
}

// A name goes under its marker on a small map, or if it has a neighbor on the next corner. Each of
// these keeps it clear of the streets above and below, so only its own street can crowd it.
pub table Lettering | size: Int | baseline: Int {
  beside            | 13        | -5
  under             | 13        | 27
  large             | 20        | 30
  large_hemmed_in   | 17        | 30
}

table lettering_for(is_small_map: Bool, is_hemmed_in: Bool) -> Lettering {
  false | false => :beside
  false | true  => :under
  true  | false => :large
  true  | true  => :large_hemmed_in
}

// From a marker's middle: where the words beside it begin, and how near any may come.
pub const indent = 21
const clearance = 17

// This is left empty between a name and a marker or the map's edge.
const margin = 3

// Two neighbors split the way between them, less this much for each block of it, so that their
// names don't read as one.
const gap_a_block = 8

// On the smallest map, the panel's round corners cut this far into the names under the last street.
const corner_cut = 20

// `left` and `right` are measured from the place's marker.
pub data Room { left: Int, right: Int, lettering: Lettering }

pub fn room_at(town: Town, corner: Corner, is_small_map: Bool) -> Room {
  neighbors =
    corners_of(town).filter(other => other.y == corner.y).map(other => x_of(other) - x_of(corner))
  lettering = lettering_for(is_small_map, neighbors.any(offset => offset.abs() == block_width))
  (edges, is_beside) = (edges_of(town), lettering == :beside)
  inset = if corner.y == blocks_down and not is_beside { corner_cut + margin } else { margin }
  var left = edges.left + inset - x_of(corner), right = edges.right - inset - x_of(corner)
  for offset in neighbors {
    share = (offset - offset / block_width * gap_a_block) / 2
    if offset < 0 { left = max(left, share) }
    if offset > 0 {
      right = min(right, if is_beside { offset - clearance - margin } else { share })
    }
  }

  if is_beside { left = clearance }

  // On a large map, the words beside the marker before this one may come right up to it.
  if lettering == :under { left = max(left, margin - block_width / 2) }
  Room { left, right, lettering }
}

// `x` is where the text starts, from the place's marker.
pub data Label { text: Text, x: F64, width: F64 }

// A name slides along its room before it's shortened.
pub fn Room.label_for(self, name: Str, width_of: fn(Str) -> F64) -> Label {
  text = shortened(name, start => width_of(start) <= F64(@right - @left))
  width = width_of(text)
  usual = if @lettering == :beside { F64(indent) } else { -width / 2.0 }
  Label { text, x: max(F64(@left), min(usual, F64(@right) - width)), width }
}

fn shortened(name: Str, fits: fn(Str) -> Bool) -> Text {
  if fits(name) { return name }
  counts = List.filled_by(unicode.grapheme_count(name), at => at + 1)
  cut_after(name, counts.partition_point(count => fits(cut_after(name, count))))
}

fn cut_after(name: Str, count: Int) -> Text {
  "{unicode.trim(unicode.first_graphemes(name, count))}…"
}
