// One piece. Its choreographer can change it, and its dancers can look.
import calls
import icons { Icon }
import router
import widgets/dialog
import widgets/menus { Menu, MenuItem }
import widgets/tabs
import ../../src/account
import ../../src/pieces { PieceSummary }
import ../../src/progress { SectionProgress }
import ../../src/sections
import ./layout { Shell }
import ./piece_forms { EditPieceDialog }
import ./pieces_screen { Credits }
import ./practice_table { PracticeTable }
import ./rehearsal_table { RehearsalTable }
import ./section_list { SectionList }

table Tab    | label: Str {
  sections   | "Sections"
  practice   | "Practice"
  rehearsals | "Rehearsals"
}

view PieceScreen(id: Text, edit tab: Tab = :sections) at "/pieces/{id}" in Shell {
  live piece = await Server.pieces.one(id)
  live listed = await Server.sections.list(id)
  live so_far = await Server.progress.of_piece(id)
  live me = await Server.account.me()
  live is_planned_here = @piece.is_mine and not @piece.is_archived and not @listed.is_empty()

  <title>{@piece.details.title}</title>
  <header>
    <hgroup><h1>{@piece.details.title}</h1><Credits piece={@piece} today={@me.now.day}/></hgroup>
    if @piece.is_mine {
      <div class="row">
        if @is_planned_here {
          <a class="button primary" href="/plan?piece={id}">"Plan a rehearsal"</a>
          <a class="button" href="/pieces/{id}/schedule">"Draft a schedule"</a>
        }
        <PieceMenu piece={@piece} is_empty={@listed.is_empty()}/>
      </div>
    }
  </header>
  if @piece.is_archived {
    <p class="alert">"This piece is archived, so it needs no more practice."</p>
  }
  if @is_planned_here { <Outlook sections={@so_far}/> }
  <tabs.Tabs
    id="piece"
    aria-label="This piece"
    items={Tab.all}
    selected={@tab}
    on.select={@tab = value}
  >
    view label(item) { {item.label} }
  </tabs.Tabs>
  <tabs.Panel id="piece" class="stack">
    match @tab {
      :sections => <SectionList
        piece={@piece}
        listed={@listed}
        so_far={if @is_planned_here { @so_far } else { [] }}
      />
      :practice => <PracticeTable sections={@so_far}/>
      :rehearsals => <RehearsalTable piece_id={id} today={@me.now.day}/>
    }
  </tabs.Panel>
}

// Whether what's booked is enough for the piece to be ready.
view Outlook(sections: [SectionProgress]) {
  live behind = sections.filter(section => section.dancers.any(it => it.short > 0))
  live short_ids = Set.of(
    @behind.flat_map(section => section.dancers.filter(it => it.short > 0).map(it => it.member.id))
  )

  if @behind.is_empty() {
    <p class="alert success outlook">"Nobody is short, counting what's booked."</p>
  } else {
    <p class="alert warning outlook">
      "{@short_ids.size.with_noun("dancer is", "dancers are")} short in {@behind.size.with_noun("section", "sections")}, counting what's booked."
    </p>
  }
}

view PieceMenu(piece: PieceSummary, is_empty: Bool) {
  live decision = calls.deciding_on(piece)
  var is_editing = false

  action delete() {
    skip if running

    if await dialog.confirm(
      "Delete {piece.details.title}?",
      accept: "Delete it",
      is_destructive: true,
    ) {
      await Server.pieces.delete(@decision.seen)
      router.push("/pieces")
    }
  }

  <Menu aria-label="Change this piece" class="icon">
    view label() { <Icon name={icons.ellipsis}/> }
    <MenuItem on.click={@is_editing = true}>"Edit details"</MenuItem>
    <MenuItem on.click={await Server.pieces.set_archived(piece.id, not piece.is_archived)}>
      if piece.is_archived { "Bring back" } else { "Archive" }
    </MenuItem>
    if is_empty { <MenuItem on.click={delete()}>"Delete"</MenuItem> }
  </Menu>
  if @is_editing {
    <EditPieceDialog piece={piece} on.close={@is_editing = false}/>
  }
}
