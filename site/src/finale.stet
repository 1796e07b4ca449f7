// What the player sees once the ball is closed.
import icons { Icon }
import ./address { link_to }
import ./paint { finished_hues }
import ./play
import ./shape { face_count }
import ./sharing { copy_link }
import ./words { spell }

pub view Finale() {
  live id = play.game.puzzle.id

  <section class="finale">
    <div role="status">
      <h2>"Twelve words. You made a ball!"</h2>
      <p>"{summary()}."</p>
    </div>
    <div class="row">
      <button on.click={await challenge()}><Icon name={icons.link}/>"Challenge a friend"</button>
      if @id.stepped(1) is some(next) {
        <button class="primary" on.click={play.open(next)}>"Make another"</button>
      }
    </div>
  </section>
}

fn summary() -> Text {
  hints = play.game.hints.count(letter => letter is not none)
  help = if hints == 0 { "no hints" } else { hints.with_noun("hint", "hints") }
  "{play.game.puzzle.id.title()}, closed with {help}"
}

fn challenge() {
  await copy_link(
    link_to(play.game.puzzle.id),
    "A link to this ball has been copied.",
    preface: "Twelve Words Make a Ball. {summary()}: ",
  )
}

// The ball's own thirty letters fly out from behind it as the lid shuts.
pub view Confetti() {
  <div class="confetti" aria-hidden="true">
    for edge, letter in play.game.letters.filter_map(letter => letter) key edge {
      <span style.--index={edge} style.--hue={finished_hues[edge % face_count]}>
        {spell([letter])}
      </span>
    }
  </div>
}
