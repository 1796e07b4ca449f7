// How to play.
import icons { Icon }
import widgets/dialog
import widgets/shortcuts { KeyCaps }
import ./words { listed_words }

pub view HelpButton() {
  var is_open = false

  <button class="ghost help" aria-label="How to play" on.click={@is_open = true}>
    <Icon name={icons.circle_question_mark}/>
    <span>"How to play"</span>
  </button>
  if @is_open {
    <dialog.Dialog aria-label="The rules" on.close={@is_open = false}>
      <h2 tabindex="-1" autofocus>"A crossword that curls up"</h2>
      <Rules/>
      <Keys/>
      <button class="primary" on.click={@is_open = false}>"Play"</button>
    </dialog.Dialog>
  }
}

view Rules() {
  <ul>
    <li>
      <b>"Each pentagon holds a five-letter word,"</b>
      " one letter to an edge. It may start at any edge and run either way. Pick a face and type: "
      "the word finds its place, and Turn tries any other place that it fits."
    </li>
    <li>
      <b>"Written words turn to make room,"</b>
      " so a word only clashes if no turning would let it in. You see which would turn before you "
      "press Enter, and one Undo takes it all back."
    </li>
    <li>
      <b>"Each letter belongs to two faces,"</b>
      " which may lie far apart for now. Dotted threads lead to the edges that yours will meet. "
      "When the faces on both sides of a hinge are finished, it folds up."
    </li>
    <li>
      <b>"The blue letters come from a completed ball,"</b>
      " and the clues lead to its words. But any of the {listed_words.size.with_commas()} listed words counts."
    </li>
    <li>
      <b>"Hint reveals one letter, in purple,"</b>
      " which stays until you start over. It comes from the clues' ball, or on Clueless, from the "
      "closed ball that has the most of your words. A word in its way is turned if that ball has it "
      "on the same face, and is erased if not. Undo doesn't go back past a hint."
    </li>
    <li>
      <b>"A red face is impossible."</b>
      " No listed word fits its letters as they lie, so a neighbor has to turn or change. Try its "
      "word anyway, since the others may turn to make room."
    </li>
    <li>
      <b>"Share progress copies a link"</b>
      " with this ball's words and hints, so that you can carry on elsewhere, or a friend can. If "
      "there's other progress on the ball where it's opened, the page asks before replacing that."
    </li>
  </ul>
}

view Keys() {
  <p class="keys muted">
    <span><KeyCaps keys="enter"/>" writes"</span>
    <span><KeyCaps keys="space"/>" turns"</span>
    <span><KeyCaps keys="escape"/>" clears"</span>
    <span><KeyCaps keys="up"/>" "<KeyCaps keys="down"/>" change face"</span>
  </p>
}
