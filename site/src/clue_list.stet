// The list of faces, with each one's clue and word. It also tells a screen reader what's drawn.
import ./advice { words_that_fit }
import ./entry
import ./paint { finished_hues }
import ./play
import ./ring { Ring }
import ./shape { Face, faces, number_of }
import ./words { spell }

pub view ClueList() {
  <ol aria-label="Faces">
    for face in faces { <li><ClueRow face={face}/></li> }
  </ol>
}

view ClueRow(face: Face) {
  live status = play.board.statuses[face]
  live clue = play.game.puzzle.clue(face)
    else if @status is :open { words_that_fit(play.game, face) } else { "" }

  <button
    class="plain"
    aria-current={face == play.selected}
    aria-description={read_out(play.game.ring(face))}
    on.click={
      play.select(face)
      entry.focus_field()
    }
  >
    <span
      class="pentagon"
      class.finished={@status is :finished(_)}
      class.impossible={@status is :impossible}
      style.--hue={finished_hues[face]}
    >
      "{number_of(face)}"
    </span>
    <span class="clue">{@clue}</span>
    match @status {
      :finished(reading) => <b class="word">{spell(reading.word)}</b>
      :impossible => <b class="flag">"Impossible"</b>
      :open => {}
    }
  </button>
}

fn read_out(around: Ring) -> Text {
  "Around it: " + around.map(side => side.map(letter => spell([letter])) else "blank").join(", ")
}
