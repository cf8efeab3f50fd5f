// The ring of children, with the counting hand in the middle.
import unicode
import ./child { Child }
import ./count { Seat }
import ./figure { Figure, Pose }
import ./layout { Point, center }
import ./notes
import ./play { Sung }
import ./scenery { Scenery }

live size = play.game.count.ring_size
live scale = layout.child_scale(@size)

// The last child takes the middle of the ring, and those who are out sit round the edge.
fn place_of(seat: Seat) -> Point {
  laps = layout.laps_of(seat, @size)
  if not play.game.count.singers.has(seat) { return layout.sidelines.at(laps) }
  if play.game.count.is_over() {
    Point { ..center, y: center.y + 20.0 }
  } else {
    layout.ring.at(laps)
  }
}

fn pose_of(seat: Seat) -> Pose {
  if not play.game.count.singers.has(seat) { return :holding }
  if play.game.count.is_over() or play.latest?.seat == seat { :singing } else { :waiting }
}

fn open_editor(seat: Seat) {
  play.select(seat)
  Window.scroll_into_view("ring-editor")
}

pub view Stage() {
  <svg
    class="stage"
    viewBox="0 0 {layout.width} {layout.height}"
    role="group"
    aria-label="The ring"
  >
    <Scenery dusk={F64(play.game.count.verses.size) / F64(@size - 1)}/>
    <ellipse class="path" cx={center.x} cy={center.y} rx={layout.ring.rx} ry={layout.ring.ry}/>
    if not play.game.count.is_over() { <Hand/> }
    for seat, child in play.game.children key seat { <Singer seat={Seat(seat)} child={child}/> }
    if play.latest is some(sung) {
      <Bubble sung={sung} key={play.taps_sung}/>
    }
  </svg>
}

view Singer(seat: Seat, child: Child) {
  live place = place_of(seat)
  live pose = pose_of(seat)
  live is_next = play.game.count.next_singer() == seat and not play.game.count.is_over()
  live has_flag = play.game.suggested_start() == seat and not play.game.count.is_over()

  <g
    class="child"
    class.out={@pose == :holding}
    class.next={@is_next}
    class.flagged={@has_flag}
    role="button"
    tabindex="0"
    aria-label="{child.label()}, {notes.name(child.note)}{if @pose == :holding { ", out" } else { "" }}"
    aria-pressed={play.selected == seat}
    on.click={open_editor(seat)}
    on.keydown.enter={open_editor(seat)}
    on.keydown.space.prevent={open_editor(seat)}
    style.translate="{@place.x}px {@place.y}px"
    style.scale={if play.game.count.is_over() and @pose == :singing { 1.6 } else { @scale }}
  >
    if @pose == :holding {
      <g class="glow" style.--hue={notes.hue(child.note)}>
        <circle cy="-38" r="52"/>
        <circle cy="-38" r="52"/>
      </g>
    }
    <ellipse class="shadow" rx="30" ry="9"/>
    if @has_flag {
      <Flag side={if seat * 2 <= @size { 1 } else { -1 }}/>
    }
    <Figure child={child} pose={@pose} is_favorite={play.game.favorite == seat}/>
    <NameTag name={child.label()}/>
  </g>
}

// The letters are fitted to the tag, so it takes the same room in any font.
view NameTag(name: Str) {
  live width = min(natural_width(name), layout.widest_name)

  <g class="tag">
    <rect x={-@width / 2.0 - 6.0} y="9" width={@width + 12.0} height="21" rx="10"/>
    <text class="name" y="25" textLength={@width} lengthAdjust="spacingAndGlyphs">{name}</text>
  </g>
}

// This is about right for a bold sans serif of 15px.
fn natural_width(name: Str) -> F64 {
  var width = F64(unicode.display_width(name)) * 8.8
  for c in name.chars {
    width += match c {
      'i' | 'j' | 'l' | 'I' | ' ' | '.' | '\'' => -4.6
      'f' | 'r' | 't' | '-' => -3.4
      'm' | 'w' | 'M' | 'W' => 4.0
      'A'..='Z' => 1.4
      else => 0.0
    }
  }

  width
}

// The pole is in the child's hand, and the flag flies away from the ring. `side` is 1 for the
// right.
view Flag(side: Int) {
  <g class="flag">
    <path transform="scale({side} 1)" d="M27-20L36-84H80L76-73L80-62H33Z"/>
    <text x={side * 55} y="-68">
      if play.game.count.has_begun() { "here" } else { "start" }
    </text>
  </g>
}

view Hand() {
  live is_clockwise = play.game.count.direction == :clockwise

  // It's high enough to clear the bubble of the child at the bottom.
  <g transform="translate({center.x} {center.y - 55.0})">
    <g class="way" transform={if @is_clockwise { "scale(1 .64)" } else { "scale(-1 .64)" }}>
      <path d="M-118-43A126 126 0 0 1-22-124l-16-12m16 12l-11 17"/>
      <path d="M118 43A126 126 0 0 1 22 124l16 12m-16-12l11-17"/>
    </g>
    <g class="hand" style.rotate="{layout.bearing(play.hand_laps).round()}deg">
      <path
        class="glove"
        d="M-16 18L-35-8C-40-18-29-24-23-15L-17-8V-66C-17-77-2-77-2-66V-32C-1-40 10-39 10-30C12-36 21-35 21-26C24-31 31-29 31-21V-2C31 8 24 12 22 18Z"
      />
      <path class="knuckles" d="M-2-32v12M10-30v11M21-26v9"/>
      <rect class="cuff" x="-20" y="16" width="46" height="16" rx="6"/>
    </g>
  </g>
}

view Bubble(sung: Sung) {
  live place = place_of(sung.seat)
  live words = unicode.truncate(sung.syllable, 14)
  live half_width = 14.0 + F64(unicode.display_width(@words)) * 7.0

  <g transform="translate({@place.x} {@place.y - 104.0 * @scale})">
    <g class="bubble" class.final={play.game.count.is_over()}>
      <rect x={-@half_width} y="-44" width={@half_width * 2.0} height="38" rx="19"/>
      <path d="M-7-7L0 3L7-7Z"/>
      <text y="-17">{@words}</text>
    </g>
  </g>
}
