@import "stet/look";

@palette { color: #a3234f; gray: warm }

:root {
  --font-heading: "Iowan Old Style", "Palatino Linotype", Palatino, Georgia, serif;
  --curtain: radial-gradient(90% 130% at 85% -20%, #c2476a 0, transparent 60%), linear-gradient(160deg, #6d1235, #35091d);
}

h1, h2, h3, p, .ticks label { overflow-wrap: anywhere }

.account { flex-wrap: nowrap; justify-content: space-between }
.account a { display: flex; align-items: center; gap: .5rem; min-width: 0; color: inherit; text-decoration: none }

.field { display: grid; gap: .375rem }
.columns { align-items: start }
#zone { width: 100% }

.cards { display: grid; gap: 1rem; grid-template-columns: repeat(auto-fill, minmax(min(19rem, 100%), 1fr)) }
.cards:empty { display: none }

.two-columns { margin-top: 1.75rem; display: grid; gap: 2rem; grid-template-columns: minmax(0, 1fr) 20rem; align-items: start }
@media (max-width: 72rem) { .two-columns { grid-template-columns: minmax(0, 1fr) } }
.pair { display: grid; gap: 1rem; grid-template-columns: repeat(auto-fit, minmax(9rem, 1fr)) }
.ticks { display: flex; flex-flow: row wrap; gap: .5rem 1rem }
.row-buttons { display: flex; flex: none }

/* A link that makes the whole of its card or row clickable. */
:is(.card, li):has(.covering) { position: relative }
.card:has(.covering:hover) { border-color: var(--primary) }
.covering { color: inherit; text-decoration: none }
.covering:hover { color: var(--primary-text) }
.covering::after { content: ""; position: absolute; inset: 0 }

/* Casts */
.chips { display: flex; flex-wrap: wrap; gap: .375rem; align-items: center }
.dancer { padding: .125rem .625rem; border: 1px solid var(--border); border-radius: 1rem; font-size: .875rem; background: var(--card) }
.dancer.essential { font-weight: 600 }
.dancer small { color: var(--muted-foreground); font-weight: 400 }
.dancer.away { border-style: dashed; color: var(--muted-foreground); background: var(--muted) }
.star { color: var(--primary-text) }

/* A piece's sections */
.sections > li { padding-block: .875rem }
.section-summary { flex: 1; display: grid; gap: .5rem 1.5rem; grid-template-columns: 13rem 1fr; align-items: center }
.section-summary .short { flex-basis: 100%; white-space: normal; overflow-wrap: anywhere }
@media (max-width: 60rem) { .section-summary { grid-template-columns: 1fr } }

/* Rehearsals */
.compact { max-width: 36rem }
.facts { flex-wrap: wrap; gap: .5rem 1.5rem; font-size: 1.05rem }
.facts > .row { flex: none; max-width: 100%; gap: .5rem }
.note { white-space: pre-line }
.conflicts > .alert { flex: 1 1 16rem; margin: 0 }
.list.called li { align-items: center }
.list.called .dancer { display: inline-block; overflow-wrap: anywhere }
.sheet, .sheet + p { margin-block: 0 }
.sheet li { align-items: center; min-height: 3.25rem; padding-block: .25rem }
.sheet label { flex: 1 }
.sheet .input { flex: none; width: 6.5rem }
.rehearsals :is(th, td):first-child { text-align: start }

/* Calls and practice */
.next-call { display: grid; gap: .5rem; padding: clamp(1.25rem, 3vw, 2rem); border-radius: calc(var(--radius) * 2); color: #fbeef2; background: var(--curtain); text-decoration: none }
.next-call small { text-transform: uppercase; letter-spacing: .08em; color: inherit }
.next-call b { font: 600 clamp(1.5rem, 3vw, 2.25rem)/1.15 var(--font-heading); color: #fff; overflow-wrap: anywhere }
.lists { gap: 2rem }
.lists > .stack { gap: .375rem }
.lists li { flex-wrap: nowrap; align-items: center }
.lists small.danger { color: var(--destructive); font-weight: 600 }
.lists li > div { flex: 1; min-width: 0 }
.lists li small { white-space: normal }
.lists .covering { font-weight: 600 }
.canceled .covering { text-decoration: line-through; color: var(--muted-foreground) }
.date-tile { display: grid; flex: none; width: 4rem; padding-block: .375rem; border-radius: var(--radius); background: var(--muted); text-align: center; line-height: 1.25 }
progress { width: 100% }
.practiced { display: grid; gap: .25rem; width: 6rem; font-variant-numeric: tabular-nums }

/* A dancer's week */
.calendar { display: grid; grid-auto-flow: column; grid-template: auto 1fr / 4rem repeat(7, 1fr); overflow-x: auto }
.calendar > p { display: grid; padding-bottom: .5rem; text-align: center; line-height: 1.25 }
.calendar .today, .calendar .today small { color: var(--primary-text) }
.hours { position: relative; display: grid; grid-auto-rows: 2.25rem }
.hours > small { margin-top: -.6em; font-size: .75rem; color: var(--muted-foreground) }
.hours .hour { height: 100%; min-height: 0; border: solid var(--border); border-width: 1px 0 0 1px; border-radius: 0; cursor: cell }
.hours .hour:is(:hover, :disabled) { background: var(--muted) }
.entry { position: absolute; right: 0; min-height: 1.25rem; padding: 1px 2px }
.entry > * { display: flex; flex-direction: column; align-items: start; justify-content: start; gap: 0; width: 100%; height: 100%; min-height: 0; padding: .125rem .375rem; overflow: hidden; border-radius: 6px; box-shadow: 0 0 0 1px var(--background); font-size: .8125rem; line-height: 1.2; white-space: nowrap; text-decoration: none }
.entry > * > * { flex: none; max-width: 100%; overflow: hidden; text-overflow: ellipsis }
.entry small { font-size: .6875rem; color: inherit }
.entry > a { color: var(--primary-foreground); background: var(--primary) }
.entry > button { background: color-mix(in oklab, var(--muted-foreground) 22%, var(--card)) }
.busy-times small { white-space: normal }

/* Planning */
.legend { display: flex; align-items: center; gap: .375rem }
.legend i { width: .75rem; height: .75rem; border-radius: 3px; margin-inline-start: .5rem }
.shade { background: var(--muted) }
.shade[data-shade] { background: color-mix(in oklab, var(--primary) var(--strength), var(--card)) }
[data-shade="0"] { --strength: 8% }
[data-shade="1"] { --strength: 18% }
[data-shade="2"] { --strength: 34% }
[data-shade="3"] { --strength: 52% }
[data-shade="4"] { --strength: 78% }

.planner { margin-top: 1rem }
.planner > :first-child { grid-column: 1 / -1 }
.week-map { display: grid; gap: 3px; grid-template-columns: 3.5rem repeat(28, minmax(0, 1fr)); align-items: center }
.week-map small { color: var(--muted-foreground); white-space: nowrap }
.week-map .chosen { color: var(--foreground); font-weight: 700 }
.week-map .hour { grid-column: span 4 }
.week-map button { width: 100%; min-width: 0; height: 1.25rem; min-height: 0; padding: 0; border-radius: 4px }
.week-map button:is(:hover, [aria-pressed=true]) { outline: 2px solid var(--foreground); outline-offset: 1px }
@media (max-width: 48rem) {
  .week-map { grid-auto-flow: column; grid-template: auto repeat(28, auto) / 4rem repeat(7, minmax(0, 1fr)) }
  .week-map .hour { grid-area: span 4 / auto; align-self: start }
  .week-map .day { white-space: normal; text-align: center; word-spacing: 2rem }
  .week-map button { height: 1rem }
  .row > .legend { order: 1 }
  #ranking { order: -1 }
  #ranking > .link { align-self: start; justify-self: start }
  #ranking, #best-times { scroll-margin-top: 4.5rem }
}

.offer { display: grid; gap: .75rem 1rem; grid-template-columns: auto 1fr auto auto; align-items: center }
.offer > * { margin: 0 }
.offer h3 { font-size: 1.05rem }
.offer .place { font: 600 1.75rem var(--font-heading); color: var(--primary-text) }
.offer .need { display: grid; text-align: end; line-height: 1.2 }
.offer .need b { font-size: 1.15rem }
.offer .need small { max-width: 7em; color: var(--muted-foreground) }
.offer .chips { grid-column: 2 / -1 }
@media (max-width: 48rem) { .offer .chips { grid-column: 1 / -1 } }

.day-chart { display: grid; gap: 0 .75rem; grid-template-columns: 6.5rem 1fr; align-items: center }
.day-chart .name { overflow: hidden; white-space: nowrap; text-overflow: ellipsis; font-size: .8125rem }
.day-chart .legend { grid-column: 1 / -1; justify-content: end; margin-top: .75rem }
.track { position: relative; height: 1.625rem; background: linear-gradient(var(--border) 0 0) center / 100% 1px no-repeat }
.track i { position: absolute; inset-block: .375rem; border-radius: 3px }
.track .chosen { inset-block: 0; border-radius: 0; border-inline: 1px solid var(--primary); background: color-mix(in oklab, var(--primary) 16%, transparent) }
i.busy { background: color-mix(in oklab, var(--muted-foreground) 55%, var(--card)) }
i.rehearsing { background: var(--primary) }

/* A draft */
#outline, .verdict { max-width: none }
.schedule { scroll-margin-top: 4.5rem }
.schedule > * { margin: 0 }
.schedule h3 { margin: 0; font-size: 1rem }
.lines { margin: 0 }
.lines label { display: flex; flex: 1; gap: .75rem; align-items: start; font-weight: 400 }
.lines input { flex: none }
.lines span { min-width: 0; overflow-wrap: anywhere }
.lines small { display: block; white-space: normal; color: var(--muted-foreground) }
.lines label:not(:has(:checked)) span { text-decoration: line-through; color: var(--muted-foreground) }
.lines .gap { padding-inline-start: 1.75rem }
.still-short { gap: .5rem }
.still-short p { margin: 0 }
@media (min-width: 72.01rem) {
  .verdict { position: sticky; top: 1rem }
  .still-short { max-height: 50vh; overflow-y: auto }
}

/* Signing in */
.welcome { display: grid; grid-template-columns: 1.1fr 1fr; align-items: center; min-height: 100dvh }
.stage { display: grid; gap: 1.5rem; align-content: center; height: 100%; padding: clamp(1.5rem, 6vw, 5rem); color: #fbeef2; background: var(--curtain); font-size: 1.15rem }
.stage > * { margin: 0 }
.stage h1 { font-size: clamp(1.8rem, 4vw, 3.4rem); line-height: 1.1; color: #fff }
@media (max-width: 50rem) {
  .welcome { grid-template-columns: 1fr; align-content: start; gap: 1.5rem }
  .welcome .sign-in { width: calc(100% - 2rem) }
}
.sign-in { width: 100%; max-width: 24rem; margin-inline: auto }
.signed-out { visibility: hidden }
.sign-in-again { width: 26rem; border: 0; background: none; box-shadow: none }
.sign-in-again[open] { display: grid; gap: 1rem }
.sign-in-again > .row { order: -1 }
.sign-in-again::backdrop { background: var(--background) }
fieldset[name=code] { display: contents }
