// Measures the picture in Chromium.
import test_tabs { BoundingBox, BrowserTab, css, open_tab }
import ./child { Look }
import ./choir { Choir }
import ./game { Setup }
import ./helpers { SilentChoir, flagged, forward, open_saved, use_rhyme }

with test_tabs, Choir = SilentChoir {}

// Everybody has the widest name, and by turns the widest hair and the tallest.
fn open_crowded_ring(ring_size: Int, rhyme: Str, width: Int) -> BrowserTab {
  children = List.filled_by(ring_size, seat => {
    Child { name: "W".repeat(12), note: 60, look: Look(seat % 2 * 6), serial: Int(seat) }
  })

  tab = open_saved(Setup { rhyme, children, favorite: Seat(ring_size / 4) })
  tab.set_reduced_motion(true)
  tab.resize(width, 780)
  tab
}

fn is_inside(inner: BoundingBox, outer: BoundingBox) -> Bool {
  outer.x <= inner.x
    and inner.x + inner.width <= outer.x + outer.width
    and outer.y <= inner.y
    and inner.y + inner.height <= outer.y + outer.height
}

data Place { seat: Int, tag: BoundingBox, figure: BoundingBox }

fn measure(tab: BrowserTab) -> List<Place> {
  tags = tab.bounding_boxes(css(".tag"))
  figures = tab.bounding_boxes(css(".figure"))
  List.filled_by(tags.size, seat => Place { seat, tag: tags[seat], figure: figures[seat] })
}

fn expect_apart(places: [Place]) {
  for place in places {
    for other in places.filter(it => it.seat != place.seat) {
      expect not place.tag.overlaps(other.tag) and not place.tag.overlaps(other.figure)
    }
  }
}

test "no name or flag touches another child or their name, whoever is in or out" {
  set_time_limit(3m)
  ring_size = each(2..=12)
  tab = open_crowded_ring(ring_size, "la", each(390, 1280))
  picture = tab.bounding_box(css(".stage"))
  var places = measure(tab)
  expect places.size == ring_size

  // Two counts that leave different children show everybody's place on the sidelines.
  for (first_key, left) in [("f", ring_size - 1), ("s", 0)] {
    tab.press(first_key)
    forward(tab, ring_size - 2)
    expect tab.count(css(".child.out")) == ring_size - 1
    ending = measure(tab)
    expect_apart(ending)
    places.extend(ending.filter(place => place.seat != left))
    tab.click("Start over")
  }

  expect_apart(places)
  expect places.all(place => is_inside(place.tag, picture) and is_inside(place.figure, picture))

  // Each tap passes the flag on to the next child, who holds it.
  use_rhyme(tab, "la ".repeat(13))
  var holders = Set<Int>()
  for _ in 0..ring_size {
    flag = tab.bounding_box(css(".flag"))
    figure = tab.bounding_box(css(".flagged:has(.flag) .figure"))
    holder = places.first_where(place => figure.overlaps(place.figure))?.seat else panic("it moved")
    expect flag.overlaps(figure)
    for other in places.filter(place => place.seat != holder) {
      expect not flag.overlaps(other.tag) and not flag.overlaps(other.figure)
    }

    holders.add(holder)
    forward(tab, 1)
  }

  expect holders.size == ring_size
}

test "the widest bubble leaves the hand in sight, whoever sings" {
  set_time_limit(3m)
  ring_size = each(2..=12)
  tab = open_crowded_ring(ring_size, "looooooooooong ".repeat(13), 1280)
  for _ in 0..ring_size {
    forward(tab, 1)
    expect not tab.bounding_box(css(".bubble")).overlaps(tab.bounding_box(css(".glove")))
  }
}

test "the hand swings to each singer, the way that the count is going" {
  set_time_limit(2m)
  tab = open_tab("/")
  tab.click("Add a child")
  forward(tab, 3)
  expect tab.attribute(css(".hand"), "style") == "rotate: 90deg;"
  forward(tab, 6)
  expect tab.attribute(css(".hand"), "style") == "rotate: 360deg;"
  expect tab.attribute(css(".way"), "transform") == "scale(1 .64)"
  tab.press("r")
  forward(tab, 1)
  expect tab.attribute(css(".way"), "transform") == "scale(-1 .64)"
  expect tab.attribute(css(".hand"), "style") == "rotate: 270deg;"
}

test "a child who goes out steps away from the ring" {
  set_time_limit(2m)
  tab = open_tab("/")
  tab.set_reduced_motion(true)
  before = tab.bounding_box(css(".name", text: "Gia"))
  forward(tab, 14)
  after = tab.bounding_box(css(".name", text: "Gia"))
  expect after.x < before.x - 40.0 and after.y < before.y
}

test "the flag says start until the count has begun, and then here" {
  tab = open_tab("/")
  for (control, holder, word) in [
    ("Favorite Dev", "Dev", "start"),
    ("Forward", "Esme", "here"),
    ("Take back", "Dev", "start"),
  ] {
    tab.click(control)
    expect flagged(tab) == holder and tab.texts(css(".flag")) == [word]
  }
}
