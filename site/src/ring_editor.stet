// Changes the selected child's name and note, and who is in the ring.
import icons { Icon }
import ./child { Child, are_tuned_to, longest_name }
import ./edits
import ./links
import ./notes { Tuning }
import ./piano { Piano }
import ./play
import ./saving
import ./steady

pub view RingEditor() {
  <section class="card" id="ring-editor" tabindex="-1" style.margin-top="{steady.room_above}px">
    <header>
      <h2>"Give each child a note"</h2>
      <AddButton/>
    </header>
    <ChildEditor child={play.game.children[play.selected]}/>
    <div class="tunings" role="group" aria-label="Tune the whole ring">
      <span class="muted">"Tune them all"</span>
      for tuning in Tuning.all {
        <button
          class="small ghost"
          aria-pressed={are_tuned_to(play.game.children, tuning)}
          on.click={edits.retune(tuning)}
        >
          {tuning.label}
        </button>
      }
      if play.game.can_restore(saving.kept.notes) {
        <button class="small ghost mine" on.click={edits.restore_notes()}>
          <Icon name={icons.undo_2}/>"My notes"
        </button>
      }
    </div>
    <small class="muted">
      if play.game.is_under_way() {
        "Children can join or leave once the count is over, or if you start over."
      } else {
        "Pick a child in the picture, and then a note on the piano."
      }
    </small>
  </section>
}

view ChildEditor(child: Child) {
  <div class="who">
    <button class="icon ghost" aria-label="Previous child" on.click={play.select_neighbor(-1)}>
      <Icon name={icons.chevron_left}/>
    </button>
    // If the child or their ring leaves in the middle of a name, the rest mustn't go to another.
    <input
      key={(links.is_shared, child.id())}
      aria-label="Name"
      autocomplete="off"
      maxlength={longest_name}
      placeholder={child.label()}
      value={child.name}
      on.input={edits.rename(value)}
      on.keydown.enter={Window.focus("ring-editor")}
    />
    <button class="icon ghost" aria-label="Next child" on.click={play.select_neighbor(1)}>
      <Icon name={icons.chevron_right}/>
    </button>
    <CountFromButton/>
    <RemoveButton/>
  </div>
  <Piano chosen={child.note} on.pick={edits.pick_note(value)}/>
}

view AddButton() {
  <button
    class="small"
    disabled={not play.game.can_add()}
    on.click={
      steady.hold_editor()
      edits.add_child()
    }
  >
    <Icon name={icons.plus}/>"Add a child"
  </button>
}

view RemoveButton() {
  <button
    class="small"
    disabled={not play.game.can_remove()}
    on.click={
      steady.hold_editor()
      edits.remove_child()
    }
  >
    "Remove"
  </button>
}

view CountFromButton() {
  live can_start = play.game.count.singers.has(play.selected) and not play.game.count.is_over()

  <button
    class="small"
    disabled={not @can_start}
    on.click={
      steady.hold_editor()
      play.start_from(play.selected)
    }
  >
    "Count from here"
  </button>
}
