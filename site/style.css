@import "stet/look";

@palette { color: #a3234f; gray: warm }

:root {
  --font-heading: "Iowan Old Style", "Palatino Linotype", Palatino, Georgia, serif;
  --curtain: radial-gradient(90% 130% at 85% -20%, #c2476a 0, transparent 60%), linear-gradient(160deg, #6d1235, #35091d);
}

h1, h2, h3, p { overflow-wrap: anywhere }

.account { flex-wrap: nowrap; justify-content: space-between }
.account a { display: flex; align-items: center; gap: .5rem; min-width: 0; color: inherit; text-decoration: none }

.field { display: grid; gap: .375rem }

.cards { display: grid; gap: 1rem; grid-template-columns: repeat(auto-fill, minmax(min(19rem, 100%), 1fr)) }
.cards:empty { display: none }

.pair { display: grid; gap: 1rem; grid-template-columns: repeat(auto-fit, minmax(9rem, 1fr)) }
.ticks { display: flex; flex-flow: row wrap; gap: .5rem 1rem }
.row-buttons { display: flex; flex: none }

/* A link that makes the whole of its card or row clickable. */
:is(.card, li):has(.covering) { position: relative }
.card:has(.covering:hover) { border-color: var(--primary) }
.covering { color: inherit; text-decoration: none }
.covering:hover { color: var(--primary-text) }
.covering::after { content: ""; position: absolute; inset: 0 }

/* Casts */
.chips { display: flex; flex-wrap: wrap; gap: .375rem; align-items: center }
.dancer { padding: .125rem .625rem; border: 1px solid var(--border); border-radius: 1rem; font-size: .875rem; background: var(--card) }
.dancer.essential { font-weight: 600 }
.star { color: var(--primary-text) }

/* A piece's sections */
.sections > li { padding-block: .875rem }
.section-summary { flex: 1; display: grid; gap: .5rem 1.5rem; grid-template-columns: 13rem 1fr; align-items: center }
@media (max-width: 60rem) { .section-summary { grid-template-columns: 1fr } }

/* Rehearsals */
.compact { max-width: 36rem }
.facts { gap: .5rem 1.5rem; font-size: 1.05rem }
.facts > .row { gap: .5rem }
.note { white-space: pre-line }
.sheet li { min-height: 3.25rem; padding-block: .25rem }
.sheet label { flex: 1 }
.sheet .input { flex: none; width: 6.5rem }
.rehearsals :is(th, td):first-child { text-align: start }

/* Signing in */
.welcome { display: grid; grid-template-columns: 1.1fr 1fr; align-items: center; min-height: 100dvh }
.stage { display: grid; gap: 1.5rem; align-content: center; height: 100%; padding: clamp(1.5rem, 6vw, 5rem); color: #fbeef2; background: var(--curtain); font-size: 1.15rem }
.stage h1 { font-size: clamp(1.8rem, 4vw, 3.4rem); line-height: 1.1; color: #fff }
@media (max-width: 50rem) {
  .welcome { grid-template-columns: 1fr; align-content: start; gap: 1.5rem }
  .welcome .sign-in { width: calc(100% - 2rem) }
}
.sign-in { width: 100%; max-width: 24rem; margin-inline: auto }
.signed-out { visibility: hidden }
.sign-in-again { width: 26rem; border: 0; background: none; box-shadow: none }
.sign-in-again[open] { display: grid; gap: 1rem }
.sign-in-again > .row { order: -1 }
.sign-in-again::backdrop { background: var(--background) }
fieldset[name=code] { display: contents }
