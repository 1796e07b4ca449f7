// Twelve Words Make a Ball: a crossword that folds up into a dodecahedron.
import widgets/dialog
import widgets/toasts
import widgets/tooltips
import ./ball_picker { BallPicker }
import ./camera { overhead }
import ./clue_list { ClueList }
import ./entry { Entry }
import ./finale { Finale }
import ./folding_view { FoldingView }
import ./help { HelpButton }
import ./net { flat }
import ./picture { Picture, face_under }
import ./play
import ./sharing { BrowserCopier, Copier }

with Copier = BrowserCopier {}

view Page() {
  <div
    class="page dark"
    on.keydown={
      entry.catch_stray_letter(event)
      entry.catch_word_key(event)
    }
  >
    <header>
      <hgroup>
        <h1>"Twelve Words " <em>"Make a Ball"</em></h1>
        <p>"Write a word around each pentagon, and they fold up."</p>
      </hgroup>
      <div class="ball-picker"><BallPicker/></div>
      <HelpButton/>
    </header>
    <main>
      <div class="stage">
        <FoldingView/>
        <div class="desk">
          if play.is_closed { <Finale/> } else { <Entry/> }
        </div>
      </div>
      <aside>
        <FlatView/>
        <ClueList/>
      </aside>
    </main>
    <dialog.ConfirmDialog/>
    <toasts.ToastList/>
    <tooltips.Tooltips/>
  </div>
}

view FlatView() {
  <div
    class="flat-view"
    role="presentation"
    on.click={if face_under(event, flat, overhead) is some(face) { entry.pick(face, event) }}
  >
    <Picture
      id="flat"
      aria-label="The twelve faces, lying flat"
      folds={flat}
      camera={overhead}
      selected={play.selected}
    />
    <p class="caption">"The same ball, flat"</p>
  </div>
}
