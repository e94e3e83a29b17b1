// The dialogs that start a piece and edit one.
import editing { Draft }
import widgets/dialog { Dialog }
import ../../src/pieces { PieceDetails }
import ./layout { Field }

pub view NewPieceDialog(on.close) {
  var draft = Draft<PieceDetails>.blank()

  <Dialog aria-label="Start a piece" on.close={on.close()}>
    <form
      edits={edit @draft}
      key="new"
      on.submit={
        _ = await Server.pieces.add(form)
        on.close()
      }
    >
      <h2>"Start a piece"</h2>
      <PieceFields piece={edit @draft}/>
      <footer>
        <button type="button" on.click={on.close()}>"Cancel"</button>
        <button class="primary">"Start the piece"</button>
      </footer>
    </form>
  </Dialog>
}

view PieceFields(edit piece: Draft<PieceDetails>) {
  <Field label="Title" value={edit @piece.title} required autofocus/>
  <Field label="Music" value={edit @piece.music} placeholder="Optional"/>
  <Field label="Show date, if you know it" type="date" value={edit @piece.show_day}/>
}
