// The selected face's clue, the field for its word, and the buttons that act on it.
import icons { Icon }
import ./advice { about_draft, about_face }
import ./play
import ./shape { Face, face_count, number_of }
import ./words { letters_in, spell }

// A closed ball has no field.
pub fn focus_field() {
  if not play.is_closed { Window.focus("word") }
}

// A finger doesn't move the focus, since a phone's keyboard would then cover the picture.
pub fn pick(face: Face, event: PointerEvent) {
  play.select(face)
  if not event.touch { focus_field() }
}

// A letter goes to the field, wherever the focus was when it was typed.
pub fn catch_stray_letter(event: KeyEvent) {
  if play.is_closed or event.in_text_field or event.ctrl or event.meta or event.alt { return }
  if event.key.size != 1 or letters_in(event.key).is_empty() { return }
  event.prevent_default()
  play.set_draft(spell(play.draft.letters) + event.key)
  focus_field()
}

// The word's other keys reach it from the model and the background too, but not from a button.
pub fn catch_word_key(event: KeyEvent) {
  if play.is_closed or not event.target_is_self or event.ctrl or event.meta or event.alt { return }
  typed = spell(play.draft.letters)
  match event.key {
    " " if play.can_turn => play.turn()
    "Enter" if play.is_drafting => play.write_draft()
    "Escape" if play.is_drafting => play.set_draft("")
    "Backspace" if play.is_drafting => play.set_draft(typed[..typed.size - 1])
    else => return
  }

  event.prevent_default()
  focus_field()
}

fn press_in_field(event: KeyEvent) {
  match event.key {
    " " => play.turn()
    "Escape" => play.set_draft("")
    "ArrowDown" => play.select((play.selected + 1) % face_count)
    "ArrowUp" => play.select((play.selected + face_count - 1) % face_count)
    else => return
  }

  event.prevent_default()
}

pub view Entry() {
  live number = number_of(play.selected)
  live advice = if play.is_drafting {
    about_draft(play.game, play.draft, play.selected, play.verdict)
  } else {
    about_face(play.game, play.board, play.selected)
  }

  <form
    class="entry"
    on.submit={
      play.write_draft()
      focus_field()
    }
  >
    <h2 id="clue">
      <span class="pentagon">"{@number}"</span>
      <span>{play.game.puzzle.clue(play.selected) else "Any word that fits"}</span>
    </h2>
    <div class="controls">
      <input
        id="word"
        aria-label="Word"
        aria-describedby="clue"
        placeholder="Five letters"
        autocomplete="off"
        autocapitalize="characters"
        spellcheck="false"
        value={spell(play.draft.letters)}
        on.input={play.set_draft(value)}
        on.keydown={press_in_field(event)}
      />
      <button class="primary" disabled={not play.can_write}>"Write"</button>
      <Tools/>
    </div>
    <p id="advice" role="status" class.is-warning={@advice.is_warning}>{@advice.text}</p>
  </form>
}

view Tools() {
  <div class="tools">
    <button type="button" class="ghost" disabled={not play.can_turn} on.click={turn()}>
      <Icon name={icons.refresh_cw}/>"Turn"
    </button>
    <button type="button" class="ghost" disabled={not play.can_erase} on.click={play.erase()}>
      <Icon name={icons.eraser}/>"Erase"
    </button>
    <button type="button" class="ghost" disabled={not play.can_undo} on.click={play.take_back()}>
      <Icon name={icons.undo_2}/>"Undo"
    </button>
    <button type="button" class="ghost" disabled={not play.can_hint} on.click={play.take_hint()}>
      <Icon name={icons.lightbulb}/>"Hint"
    </button>
  </div>
}

// The focus goes back to a draft, so that Enter writes it and doesn't turn it again.
fn turn() {
  play.turn()
  if play.is_drafting { focus_field() }
}
