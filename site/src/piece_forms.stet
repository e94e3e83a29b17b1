// The dialogs that start a piece and edit one.
import editing { Draft }
import router
import widgets/dialog { Dialog }
import ../../src/pieces { PieceDetails, PieceSummary }
import ./layout { Field }

pub view NewPieceDialog(on.close) {
  var draft = Draft<PieceDetails>.blank()

  <Dialog aria-label="Start a piece" on.close={on.close()}>
    <form
      edits={edit @draft}
      key="new"
      on.submit={
        id = await Server.pieces.add(form)
        router.push("/pieces/{id}")
      }
    >
      <h2>"Start a piece"</h2>
      <PieceFields piece={edit @draft}/>
      <footer>
        <button type="button" on.click={on.close()}>"Cancel"</button>
        <button class="primary">"Start the piece"</button>
      </footer>
    </form>
  </Dialog>
}

pub view EditPieceDialog(piece: PieceSummary, on.close) {
  var draft = Draft.of(piece.details)

  <Dialog aria-label="Edit the piece" on.close={on.close()}>
    <form
      edits={edit @draft}
      key={piece.id}
      on.submit={
        await Server.pieces.update(piece.id, form)
        on.close()
      }
    >
      <h2>"Edit the piece"</h2>
      <PieceFields piece={edit @draft}/>
      <footer>
        <button type="button" on.click={on.close()}>"Cancel"</button>
        <button class="primary">"Save"</button>
      </footer>
    </form>
  </Dialog>
}

view PieceFields(edit piece: Draft<PieceDetails>) {
  <Field label="Title" value={edit @piece.title} required autofocus/>
  <Field label="Music" value={edit @piece.music} placeholder="Optional"/>
  <Field label="Show date, if you know it" type="date" value={edit @piece.show_day}/>
}
