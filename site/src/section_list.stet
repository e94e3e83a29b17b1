// A piece's sections, in their running order.
import calls
import icons { Icon }
import extra/sortable { Sortable }
import widgets/dialog
import ../../src/pieces { PieceSummary }
import ../../src/progress { SectionProgress }
import ../../src/sections { ListedSection, SectionInfo }
import ./parts { DancerChip }
import ./section_forms { EditSectionDialog, NewSectionDialog }
import ./wording

// A section that's in `so_far` says who is short in it.
pub view SectionList(piece: PieceSummary, listed: [ListedSection], so_far: [SectionProgress]) {
  var is_adding = false
  var editing_id: Text? = none

  // A section that has been dragged stays where it was dropped while the move is being saved.
  live shown = {
    var rows: List<ListedSection> = copy listed
    for call in Server.sections.move.pending {
      from = rows.find_where(row => row.section.id == call.args.id) else continue
      moved = rows.remove(from)
      rows.insert(rows.find_where(row => row.section.id == call.args.before) else rows.size, moved)
    }

    rows
  }

  if listed.is_empty() {
    <p class="empty">"Split the piece into the sections that you'd rehearse on their own."</p>
  } else if piece.is_mine {
    <Sortable
      items={@shown}
      id={row => row.section.id}
      name={row => Text(row.section.details.title)}
      label="Running order"
      by_handle_only={true}
      class="sections"
      on.move={Server.sections.move(value.id, value.before)}
    >
      view row(item) {
        <SectionSummary listed={item} so_far={so_far}/>
        <SectionButtons section={item.section} on.open={@editing_id = item.section.id}/>
      }
    </Sortable>
  } else {
    <ul class="list sections">
      for item in listed key item.section.id {
        <li><SectionSummary listed={item} so_far={[]}/></li>
      }
    </ul>
  }
  <div class="row">
    if piece.is_mine {
      <button on.click={@is_adding = true}><Icon name={icons.plus}/>"New section"</button>
    }
    <small class="muted end">
      "★ marks the dancers that a section can't be rehearsed without."
    </small>
  </div>
  if @is_adding {
    <NewSectionDialog piece_id={piece.id} on.close={@is_adding = false}/>
  }
  if listed.first_where(item => item.section.id == @editing_id) is some(edited) {
    <EditSectionDialog piece_id={piece.id} section={edited.section} on.close={@editing_id = none}/>
  }
}

view SectionSummary(listed: ListedSection, so_far: [SectionProgress]) {
  live details = listed.section.details

  <div class="section-summary">
    <hgroup>
      <h3>{@details.title}</h3>
      <p>"{wording.minutes(@details.minutes_needed)} for each dancer"</p>
    </hgroup>
    <div class="chips">
      for member in listed.cast { <DancerChip member={member}/> }
      if listed.cast.is_empty() { <span class="muted">"Nobody is cast yet."</span> }
      if so_far.first_where(it => it.id == listed.section.id) is some(own)
          and not own.dancers.is_empty() {
        short = wording.shortfalls(own.dancers.map(it => (it.member.name, Int(it.short))))
        <small class="short" class.muted={short is none}>{short else "Nobody is short"}</small>
      }
    </div>
  </div>
}

view SectionButtons(section: SectionInfo, on.open) {
  live title = section.details.title
  live decision = calls.deciding_on(section)

  action delete() {
    skip if running

    if await dialog.confirm(
      "Delete {@title}?",
      detail: "Its past rehearsals and their attendance go with it.",
      accept: "Delete it",
      is_destructive: true,
    ) {
      await Server.sections.delete(@decision.seen)
    }
  }

  <div class="row-buttons">
    <button class="ghost icon" aria-label="Edit {@title}" on.click={on.open()}>
      <Icon name={icons.pencil}/>
    </button>
    <button class="ghost icon" aria-label="Delete {@title}" on.click={delete()}>
      <Icon name={icons.trash}/>
    </button>
  </div>
}
