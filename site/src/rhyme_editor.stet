// The dialog in which a rhyme is typed. The game isn't touched until the rhyme is accepted.
import router
import widgets/dialog
import ./edits
import ./play
import ./rhyme { Problem, Rhyme, classics, is_classic }
import ./saving

type Reading = good(Rhyme) | bad(Problem)

fn read(draft: Str) -> Reading {
  :good(Rhyme(draft) catch problem { return :bad(problem) })
}

fn tally(reading: Reading) -> Text {
  match reading {
    :good(typed) => typed.length().with_noun("syllable", "syllables")
    :bad(problem) => problem.advice()
  }
}

fn has_button(source: Str) -> Bool { is_classic(source) or saving.kept.rhyme == source }
fn is_unsaved(source: Str) -> Bool { source != play.game.rhyme.source and not has_button(source) }

pub view RhymeEditor(on.close) {
  var draft = play.game.rhyme.source

  // The player's own words wait here while she looks at a classic.
  var set_aside: Text? = none

  live reading = read(@draft)

  // My own gives those words first, and once they're in the field, the rhyme that was kept.
  live own_rhyme = match (@set_aside, saving.kept.rhyme) {
    (some(typed), some(kept)) => some(if typed == @draft { kept } else { typed })
    (typed, none) => typed
    (none, kept) => kept
  }

  task guard_typing {
    run while is_unsaved(@draft) or (@set_aside is some(own) and is_unsaved(own))

    await router.ask_before_leaving("Leave without using the rhyme that you've typed?")
  }

  fn swap_in(take source: Text) {
    if not has_button(@draft) and not @draft.is_blank() { @set_aside = @draft }
    @draft = source
  }

  fn accept() {
    :good(typed) = @reading else return
    edits.use_rhyme(typed)
    on.close()
  }

  // A stray click outside mustn't throw away what has been typed.
  <dialog.AlertDialog aria-label="Change the rhyme" on.close={on.close()}>
    <form on.submit={accept()}>
      <h2>"Change the rhyme"</h2>
      <label>
        "Your rhyme"
        <textarea
          autofocus
          spellcheck="false"
          aria-describedby="marking"
          value={edit @draft}
        ></textarea>
      </label>
      <small id="marking" class="muted">"Put a hyphen between syllables, as in po-ta-to."</small>
      <div class="classics" role="group" aria-label="Classic rhymes">
        for classic in classics key classic.title {
          <button type="button" class="small" on.click={swap_in(classic.source)}>
            {classic.title}
          </button>
        }
        if @own_rhyme is some(own) {
          <button type="button" class="small" on.click={swap_in(own)}>"My own"</button>
        }
      </div>
      <Preview reading={@reading}/>
      <footer>
        if play.game.is_under_way() {
          <small class="muted">"A new rhyme starts the count over."</small>
        }
        <button type="button" on.click={on.close()}>"Cancel"</button>
        <button class="primary" disabled={@reading is :bad(_)}>"Use this rhyme"</button>
      </footer>
    </form>
  </dialog.AlertDialog>
}

view Preview(reading: Reading) {
  <div class="preview">
    <p class="tally" class.danger={reading is :bad(_)} role="status">{tally(reading)}</p>
    if reading is :good(typed) {
      for i, syllable in typed.syllables key i { <span class="piece">{syllable.text}</span> }
    }
  </div>
}
