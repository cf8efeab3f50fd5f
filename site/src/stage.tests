// Measures the picture in Chromium, for every size of ring.
import json
import test_tabs { BoundingBox, BrowserTab, css, open_blank_tab }
import ./choir { Choir }
import ./game { Look, Setup }
import ./helpers { SilentChoir, forward }

with test_tabs, Choir = SilentChoir {}

// Everybody has the widest name, and by turns the widest hair and the tallest.
fn open_ring(ring_size: Int, rhyme: Str, width: Int) -> BrowserTab {
  children = List.filled_by(ring_size, seat => {
    Child { name: "W".repeat(12), note: 60, look: Look(seat % 2 * 6), serial: Int(seat) }
  })

  tab = open_blank_tab()
  tab.set_reduced_motion(true)
  tab.resize(width, 780)
  tab.store(:local, "setup", json.encode(Setup { rhyme, children, favorite: Seat(ring_size / 4) }))
  tab.visit("/")
  tab
}

fn is_inside(inner: BoundingBox, outer: BoundingBox) -> Bool {
  outer.x <= inner.x
    and inner.x + inner.width <= outer.x + outer.width
    and outer.y <= inner.y
    and inner.y + inner.height <= outer.y + outer.height
}

// Returns the tag and the figure of each child, with their seat.
fn measure(tab: BrowserTab) -> List<(Int, BoundingBox, BoundingBox)> {
  tags = tab.bounding_boxes(css(".tag"))
  figures = tab.bounding_boxes(css(".figure"))
  List.filled_by(tags.size, seat => (Int(seat), tags[seat], figures[seat]))
}

test "no name touches another child or name, whoever is in or out" {
  set_time_limit(3m)
  ring_size = each(2..=12)
  tab = open_ring(ring_size, "la", each(390, 1280))
  picture = tab.bounding_box(css(".stage"))
  var places = measure(tab)
  expect places.size == ring_size

  // Two counts that leave different children show everybody's place on the sidelines.
  for first_key in ["f", "s"] {
    tab.press(first_key)
    forward(tab, ring_size - 2)
    ending = measure(tab)
    expect_apart(ending)
    left = if first_key == "f" { ring_size - 1 } else { 0 }
    expect tab.count(css(".child.out")) == ring_size - 1
    places.extend(ending.filter(((seat, _, _)) => seat != left))
    tab.click("Start over")
  }

  expect_apart(places)
  expect places.all(((_, tag, figure)) => is_inside(tag, picture) and is_inside(figure, picture))
}

fn expect_apart(places: [(Int, BoundingBox, BoundingBox)]) {
  for (seat, tag, _) in places {
    for (other, other_tag, figure) in places {
      expect other == seat or not (tag.overlaps(other_tag) or tag.overlaps(figure))
    }
  }
}
