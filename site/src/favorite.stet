// Choosing a favorite, and the advice on where to start counting.
import icons { Icon }
import ./child { Child }
import ./count { Seat }
import ./edits
import ./figure { Head }
import ./notes
import ./play
import ./words

pub view Favorite() {
  <section class="card" tabindex="-1">
    <header><h2>"Who should be left singing?"</h2></header>
    <div class="faces" role="group" aria-label="Favorite">
      for seat, child in play.game.children key seat { <Face seat={Seat(seat)} child={child}/> }
    </div>
    <div class="advice">
      <p>{words.advice(play.game)}</p>
      <MoveHandButton/>
    </div>
    if not play.tricks.is_empty() { <Tricks/> }
  </section>
}

view Tricks() {
  <div class="rescue">
    <p class="muted" id="rescue-title">"Or, without moving the hand, tap Forward except for:"</p>
    <ol class="tricks" aria-labelledby="rescue-title">
      for i, trick in play.tricks key i { <li>{words.instruction(play.game, trick)}</li> }
    </ol>
  </div>
}

view MoveHandButton() {
  if play.game.suggested_start() is some(start) and start != play.game.count.next_singer() {
    <button class="primary" on.click={play.start_from(start)}>
      <Icon name={icons.flag}/>"Move the hand"
    </button>
  }
}

view Face(seat: Seat, child: Child) {
  live is_favorite = play.game.favorite == seat
  live is_out = not play.game.count.singers.has(seat)

  <button
    class="face plain"
    class.out={@is_out}
    style.--hue={notes.hue(child.note)}
    aria-label="Favorite {child.label()}"
    aria-pressed={@is_favorite}
    on.click={edits.set_favorite(seat, not @is_favorite)}
  >
    <svg viewBox="-36 -38 72 72" aria-hidden="true">
      <Head look={child.look} pose={if @is_out { :holding } else { :waiting }}/>
    </svg>
    <span>{child.label()}</span>
  </button>
}
