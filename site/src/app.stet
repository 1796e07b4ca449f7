// Twelve Words Make a Ball: a crossword that folds up into a dodecahedron.
import ./camera { overhead }
import ./net { flat }
import ./picture { Picture, face_under }
import ./play

view Page() {
  <div class="page dark">
    <header><h1>"Twelve Words " <em>"Make a Ball"</em></h1></header>
    <main>
      <FlatView/>
    </main>
  </div>
}

view FlatView() {
  <div class="flat-view">
    <Picture
      id="flat"
      aria-label="The twelve faces, lying flat"
      folds={flat}
      camera={overhead}
      on.click={if face_under(event, flat, overhead) is some(face) { play.select(face) }}
    />
  </div>
}
