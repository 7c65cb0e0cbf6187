import ./rules/helpers { any_plan }
import ./rules/scenario { make_scenario }

fn ten_a_letter(text: Str) -> F64 { 10.0 * F64(unicode.grapheme_count(text)) }

test "a name is centered if it can be, then slides, and only then is shortened" {
  room = Room { left: -30, right: 60, lettering: :large }
  (name, text, x) = each(
    ("Abbott", "Abbott", -30.0),
    ("Cho", "Cho", -15.0),
    ("Underhill", "Underhill", -30.0),
    ("Underhills", "Underhil…", -30.0),
    ("Mrs Van Berg", "Mrs Van…", -30.0),
  )

  label = room.label_for(name, ten_a_letter)
  expect (label.text, label.x) == (text, x)
}

test "in any town, names on one line never share room, and all of it is inside the map" (
  seed: Int,
  is_small_map: Bool,
) {
  town = any_plan(seed).town
  (corners, edges) = (corners_of(town), edges_of(town))
  for corner in corners {
    room = room_at(town, corner, is_small_map)
    expect edges.left < x_of(corner) + room.left and x_of(corner) + room.right < edges.right
    expect room.right - room.left >= 50
    for next in corners.filter(other => other.y == corner.y and other.x > corner.x) {
      beyond = room_at(town, next, is_small_map)
      if (room.lettering == :beside) != (beyond.lettering == :beside) { continue }
      expect x_of(corner) + room.right < x_of(next) + beyond.left
    }
  }
}

test "the map only shows an outermost avenue that has a place" {
  var town = make_scenario(1).town
  expect edges_of(town) == Edges { left: 14, right: 804, top: -30, bottom: 280 }
  town.yard = Corner { x: 0, y: 0 }
  town.dump.corner = Corner { x: 12, y: 5 }
  expect edges_of(town) == Edges { left: -50, right: 868, top: -30, bottom: 288 }
}

test "neighbors three blocks apart each get 84 of the 192 between them" {
  // On day 1, Underhill is at 5, 2, with the charity shop at 2, 2 and Abbott at 7, 2.
  room = room_at(make_scenario(1).town, Corner { x: 5, y: 2 }, true)
  expect room == Room { left: -84, right: 56, lettering: :large }
}
