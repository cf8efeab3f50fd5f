// The dialog in which a rhyme is typed. The game isn't touched until the rhyme is accepted.
import widgets/dialog
import ./play
import ./rhyme { Problem, Rhyme, classics }

type Reading = good(Rhyme) | bad(Problem)

fn read(draft: Str) -> Reading {
  :good(Rhyme(draft) catch problem { return :bad(problem) })
}

fn tally(reading: Reading) -> Text {
  match reading {
    :good(typed) => typed.length().with_noun("syllable", "syllables")
    :bad(problem) => problem.advice()
  }
}

pub view RhymeEditor(on.close) {
  var draft = play.game.rhyme.source

  live reading = read(@draft)

  fn accept() {
    :good(typed) = @reading else return
    play.set_rhyme(typed)
    on.close()
  }

  // A stray click outside mustn't throw away what has been typed.
  <dialog.AlertDialog aria-label="Change the rhyme" on.close={on.close()}>
    <form on.submit={accept()}>
      <h2>"Change the rhyme"</h2>
      <label>
        "Your rhyme"
        <textarea
          autofocus
          spellcheck="false"
          aria-describedby="marking"
          value={edit @draft}
        ></textarea>
      </label>
      <small id="marking" class="muted">"Put a hyphen between syllables, as in po-ta-to."</small>
      <div class="classics" role="group" aria-label="Classic rhymes">
        for classic in classics key classic.title {
          <button type="button" class="small" on.click={@draft = classic.source}>
            {classic.title}
          </button>
        }
      </div>
      <Preview reading={@reading}/>
      <footer>
        if play.game.is_under_way() {
          <small class="muted">"A new rhyme starts the count over."</small>
        }
        <button type="button" on.click={on.close()}>"Cancel"</button>
        <button class="primary" disabled={@reading is :bad(_)}>"Use this rhyme"</button>
      </footer>
    </form>
  </dialog.AlertDialog>
}

view Preview(reading: Reading) {
  <div class="preview">
    <p class="tally" class.danger={reading is :bad(_)} role="status">{tally(reading)}</p>
    if reading is :good(typed) {
      for i, syllable in typed.syllables key i { <span class="piece">{syllable.text}</span> }
    }
  </div>
}
