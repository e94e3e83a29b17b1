// The pieces that someone choreographs or dances in.
import icons { Icon }
import time { Date }
import ../../src/account
import ../../src/pieces { PieceSummary }
import ../../src/progress
import ./layout { Shell }
import ./piece_forms { NewPieceDialog }
import ./practice_table { Readiness }
import ./wording

view PiecesScreen() at "/pieces" in Shell {
  live listed = await Server.pieces.list()
  live me = await Server.account.me()
  var is_adding = false

  <title>"Pieces"</title>
  <header>
    <hgroup><h1>"Pieces"</h1><p>"What you're making, and what you're dancing in"</p></hgroup>
    if @me.is_choreographer {
      <button class="primary" on.click={@is_adding = true}>
        <Icon name={icons.plus}/>"New piece"
      </button>
    }
  </header>
  if @listed.is_empty() {
    <p class="empty">
      if @me.is_choreographer {
        "Start a piece, and then list its sections and who dances in them."
      } else {
        "A piece shows up here once a choreographer casts you in it."
      }
    </p>
  }
  <div class="cards">
    for piece in @listed.sorted_by(it => it.is_archived) {
      <PieceCard piece={piece} today={@me.now.day}/>
    }
  </div>
  if @is_adding { <NewPieceDialog on.close={@is_adding = false}/> }
}

view PieceCard(piece: PieceSummary, today: Date) {
  live so_far = Server.progress.of_piece(piece.id)

  <article class="card stack piece">
    <hgroup>
      <h2><a class="covering" href="/pieces/{piece.id}">{piece.details.title}</a></h2>
      <Credits piece={piece} today={today}/>
    </hgroup>
    <p>
      if piece.is_archived {
        <span class="badge">"Archived"</span>
      } else if piece.is_mine {
        <span class="badge primary">"You choreograph"</span>
      } else {
        <span class="badge">"You dance"</span>
      }
    </p>
    <Readiness
      sections={@so_far else []}
      whose={if piece.is_mine { "the cast's" } else { "your" }}
    />
  </article>
}

pub view Credits(piece: PieceSummary, today: Date) {
  <p class="muted">
    "By {piece.choreographer}"
    if not piece.details.music.is_blank() { " · {piece.details.music}" }
    if piece.details.show_day is some(day) { " · On stage {wording.month_and_day(day, today)}" }
  </p>
}
