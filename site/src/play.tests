// Plays the page by its controls beside a slow model, and compares what it shows and asks to hear.
// The model forecasts by playing the count out, and uses none of the page's rules.
import random
import test_tabs { BrowserTab, css }
import ./choir { Choir }
import ./helpers {
  SilentChoir, chord, due_keys, flagged, marks, melody, names, open_saved, progress, sitting,
  stock_ring, tricks, tune, use_rhyme,
}
import ./slow_model { Model, slow_rescue }

with test_tabs, Choir = SilentChoir {}

// The three keys and Take back come first.
type Control =
  | forward
  | skip
  | reverse
  | take_back
  | sing_for_me
  | save_my_favorite
  | count_from_here
  | move_the_hand
  | favorite
  | rename
  | note
  | tuning
  | my_notes
  | tempo
  | mute_and_unmute
  | hide_and_show
  | same_rhyme
  | new_rhyme
  | add_child
  | remove_child
  | start_over

const syllables: List<Text> = ["one", "two", "three", "four"]
const key_names: List<Text> = ["Forward", "Skip", "Reverse"]
const lullaby: List<Text> = ["D4", "A4", "F4", "C5", "E5", "D5", "G4", "F5", "A5", "E4", "G5", "C4"]

// `kept` is the note that they had just after anyone's was last picked.
data Member { name: Text, note: Text, kept: Text? = none }

type Session {
  tab: BrowserTab,
  members: List<Member>,
  length: Int,
  ring: Model,
  earlier_rings: List<Model> = [],
  favorite: Text? = none,
  is_rescuing: Bool = false,
  // These are the seats that have sung in this count, and the notes of the whole session.
  sung: List<Int> = [],
  heard: List<Text> = [],
  names_given: Int = 0,
}

// Four children count by a rhyme of three syllables, and Bo is the favorite.
fn Session.open() -> Session {
  tab = open_saved(stock_ring(4, "one two three", favorite: 1))
  members = [("Ada", "C4"), ("Bo", "E4"), ("Cleo", "G4"), ("Dev", "A4")].map(
    ((name, note)) => Member { name, note }
  )
  Session { tab, members, length: 3, ring: Model { is_in: List.filled(4, true) }, favorite: "Bo" }
}

fn Session.use(edit self, control: Control, seat: Int) {
  Member { name, note, kept: _ } = copy @members[seat]
  @tab.press_in("{name}, {note}{if @ring.is_in[seat] { "" } else { ", out" }}", "enter")
  is_between_counts = @sung.is_empty() or @is_over()
  match control {
    :forward => @press("f", :forward)
    :skip => @press("s", :skip)
    :reverse => @press("r", :reverse)
    :take_back => {
      @tab.press("b")
      if @ring.can_take_back(@earlier_rings) {
        @ring = @earlier_rings.remove(@earlier_rings.size - 1)
        _ = @sung.pop()
        expect @tab.count(css(".bubble, .singing")) == 0
      }
    }
    :sing_for_me => {
      @tab.click("Sing it for me")
      if @is_over() { @begin_count() }
      @sing(@planned().first() else :forward)
      if not @is_over() { @tab.click("Pause") }
    }
    :save_my_favorite => {
      @tab.click("Save my favorite")
      @is_rescuing = not @is_rescuing
    }
    :count_from_here => {
      if @click_if("Count from here", @ring.is_in[seat] and not @is_over()) {
        @ring.start_from(seat)
      }
    }
    :move_the_hand => if @misplaced_start() is some(start) {
      @tab.click("Move the hand")
      @ring.start_from(start)
    }
    :favorite => {
      @tab.click("Favorite {name}")
      @favorite = if @favorite == name { none } else { name }
    }
    :rename => {
      @members[seat].name = @give_name()
      if @favorite == name { @favorite = @members[seat].name }
    }
    :note => {
      @tab.click("F♯5")
      @members[seat].note = "F♯5"
      @keep_notes()
      if @ring.is_in[seat] { @heard.push("F♯5") }
    }
    :tuning => {
      @tab.click("Lullaby")
      for place in 0..@members.size { @members[place].note = lullaby[place] }
    }
    :my_notes => if @has_other_notes() {
      @tab.click("My notes")
      for edit member in @members { member.note = member.kept else member.note }
    }
    :tempo => @tab.type("Tempo", "120")
    :mute_and_unmute => for _ in 0..2 { @tab.click("Sound") }
    :hide_and_show => {
      @tab.hide()
      @tab.show()
    }
    :same_rhyme => use_rhyme(@tab, syllables[..@length].join(" "))
    :new_rhyme => {
      @length = @length % syllables.size + 1
      use_rhyme(@tab, syllables[..@length].join(" "))
      @begin_count()
    }
    :add_child => if @click_if("Add a child", is_between_counts and @members.size < 12) {
      newcomer = @give_name()
      @members.push(Member { name: newcomer, note: "B5" })
      @tab.click("B5")
      @keep_notes()
      @heard.push("B5")
      @begin_count()
    }
    :remove_child => if @click_if("Remove", is_between_counts and @members.size > 2) {
      _ = @members.remove(seat)
      if @favorite == name { @favorite = none }
      @begin_count()
    }
    :start_over => {
      @tab.click("Start over")
      @begin_count()
    }
  }

  @compare()
}

fn Session.click_if(self, button: Str, is_allowed: Bool) -> Bool {
  expect @tab.is_enabled(button) == is_allowed
  if is_allowed { @tab.click(button) }
  is_allowed
}

fn Session.give_name(edit self) -> Text {
  @names_given += 1
  @tab.type("Name", "N{@names_given}")
  "N{@names_given}"
}

fn Session.keep_notes(edit self) {
  for edit member in @members { member.kept = member.note }
}

fn Session.has_other_notes(self) -> Bool {
  @members.any(member => member.kept is not none and member.kept != member.note)
}

fn Session.press(edit self, key: Str, tap: Tap) {
  @tab.press(key)
  @sing(tap)
}

fn Session.sing(edit self, tap: Tap) {
  before = copy @ring
  seat = @ring.tap(tap, @length) else return
  @earlier_rings.push(before)
  expect Choir.sing.calls.last()?.args.syllable == syllables[@sung.size % @length]
  @sung.push(seat)
  @heard.push(@members[seat].note)
}

fn Session.begin_count(edit self) {
  @ring = Model { is_in: List.filled(@members.size, true) }
  @earlier_rings.clear()
  @sung.clear()
}

fn Session.is_over(self) -> Bool { @ring.is_in.count(is_in => is_in) == 1 }
fn Session.names(self, seats: [Int]) -> Text { seats.map(seat => @members[seat].name).join(" ") }
fn Session.notes(self, seats: [Int]) -> Text { seats.map(seat => @members[seat].note).join(" ") }

fn Session.landing(self, tap: Tap) -> Int? {
  var ahead = copy @ring
  ahead.tap(tap, @length)
}

fn Session.leaves_favorite(self, take ahead: Model) -> Bool {
  while ahead.tap(:forward, @length) is not none {}
  @favorite == @members[ahead.is_in.find(true) else panic("one child is always left")].name
}

fn Session.winning_starts(self) -> List<Int> {
  List.filled_by(@members.size, seat => Int(seat)).filter(seat => {
    var ahead = copy @ring
    ahead.start_from(seat)
    @ring.is_in[seat] and not @is_over() and @leaves_favorite(ahead)
  })
}

fn Session.misplaced_start(self) -> Int? {
  @winning_starts().first_where(start => @landing(:forward) != start)
}

// It's empty if there's no rescue.
fn Session.rescue(self) -> List<Tap> {
  seat = @members.find_where(member => @favorite == member.name) else return []
  slow_rescue(@ring, seat, @length) else []
}

fn Session.planned(self) -> List<Tap> {
  if @is_rescuing { @rescue() } else { [] }
}

fn Session.compare_rescue(self) {
  var listed = List<Text>(), marked = List<Text>(), due = List<Text>()
  for ahead, tap in @rescue() {
    if tap == :forward { continue }
    (verse, position) = ((@sung.size + ahead) / @length, (@sung.size + ahead) % @length)
    (key, word) = (key_names[Int(tap)], syllables[position])
    listed.push("{key} on \"{word}\" (verse {verse + 1}, syllable {position + 1})")
    if verse == @sung.size / @length { marked.push("{word} {key}") }
    if ahead == 0 { due.push(key) }
  }

  expect tricks(@tab) == listed and marks(@tab) == marked.join(" ") and due_keys(@tab) == due
}

fn Session.compare(self) {
  @compare_rescue()
  seats = List.filled_by(@members.size, seat => Int(seat))
  expect names(@tab) == @names(seats)
  expect sitting(@tab) == @names(seats.filter(seat => not @ring.is_in[seat]))
  expect @tab.is_visible("My notes") == @has_other_notes()

  // What's heard.
  outs = @sung.chunks(@length).filter_map(verse => verse.get(@length - 1))
  expect melody() == @heard.join(" ") and chord() == @notes(outs)

  // The words and the tune above them.
  finished = if @is_over() { outs.size - 1 } else { outs.size }
  var verse: List<Int> = @sung[finished * @length..], ahead = copy @ring
  expect progress(@tab)
    == "Verse {finished + 1} of {seats.size - 1} · {verse.size} of {@length} sung"
  planned = @planned()
  for step in 0..@length - verse.size {
    verse.push(ahead.tap(planned.get(step) else :forward, @length) else panic("it's not over"))
  }

  expect tune(@tab) == @notes(verse)

  // The flag and the keys.
  expect flagged(@tab) == @names(@winning_starts())
  expect @tab.is_visible("Move the hand") == (@misplaced_start() is not none)
  expect @tab.is_enabled("Take back") == @ring.can_take_back(@earlier_rings)
  for tap in Tap.all {
    var tapped = copy @ring
    landing = tapped.tap(tap, @length)
    has_crown = landing is not none and @leaves_favorite(tapped)
    expect (@tab.count(css(".key.{tap.name} .crown")) == 1) == has_crown
    expect @tab.is_disabled(css(".key.{tap.name}")) == (landing is none)
    if landing is some(seat) {
      (said, _) = @tab.texts(css(".key.{tap.name} .landing"))[0].cut(',')
      expect said.trim() == "to {@members[seat].name}"
    }
  }
}

// Three taps put Cleo out, and the ninth ends the count. Each control is used on her and on Ada.
test "each control does only its own job, at each stage of a count" {
  set_time_limit(3m)
  control = Control.all[each(0..Control.all.size)]
  var session = Session.open()
  for _ in 0..each(0, 3, 4, 9) { session.press("f", :forward) }
  session.use(control, 2)
  session.use(control, 0)
}

test "My notes changes only the notes, at each stage of a count" {
  var session = Session.open()
  session.use(:note, 2)
  session.use(:tuning, 0)
  for _ in 0..each(0, 3, 4, 9) { session.press("f", :forward) }
  session.use(:my_notes, 0)
}

test "Take back undoes only the tap, whichever control was used since" {
  set_time_limit(3m)
  var session = Session.open()
  for _ in 0..each(0, 4) { session.press("f", :forward) }
  session.press("r", :reverse)
  session.use(Control.all[each(0..Control.all.size)], 1)
  for _ in 0..2 { session.use(:take_back, 0) }
}

// A step is slow, so this plays a few long sessions, with enough taps to finish some counts.
test "the page agrees with the model through any mix of controls" {
  set_time_limit(3m)
  var session = Session.open(), rng = random.new(each(0..6))
  if rng.below(2) == 0 { session.use(:save_my_favorite, 0) }
  for _ in 0..80 {
    choices = if rng.below(3) == 0 { Control.all.size } else { Tap.all.size + 1 }
    session.use(Control.all[rng.below(choices)], rng.below(session.members.size))
  }
}
