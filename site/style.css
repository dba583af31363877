@import "stet/look";
@palette { color: #8fb8d8 }

:root { --font-size: 14px; --radius: 9px; --font-heading: "Iowan Old Style", Palatino, Georgia, serif; --glass: rgb(9 16 28 / 0.72); --title-size: clamp(1.3rem, 2.2vw, 2rem); }
html, body { margin: 0; height: 100%; overflow: hidden; }

/* The picture and all that lies over it are placed within this, which makes way for a story. */
.coast { position: fixed; inset: 0; display: flex; flex-direction: column; justify-content: flex-end; container-type: size; contain: layout; }
canvas { position: fixed; inset: 0; width: 100%; height: 100%; touch-action: none; cursor: crosshair; }
.no-gpu { position: fixed; inset: 40% 0 auto; text-align: center; }

/* What lies over the picture lets the pointer through, apart from its controls. */
.foot { position: relative; margin: auto 0.75rem 0.75rem; display: grid; justify-items: center; gap: 0.5rem; pointer-events: none; }
.toolbar { display: flex; flex-wrap: wrap; justify-content: center; gap: 0.3rem 0.6rem; padding: 0.35rem; border-radius: 13px; background: var(--glass); pointer-events: auto; }

.masthead { position: fixed; top: 0.9rem; left: 1.2rem; color: white; text-shadow: 0 1px 10px rgb(10 20 50 / 0.75); pointer-events: none; }
.masthead h1 { margin: 0; font-size: var(--title-size); font-weight: 500; letter-spacing: 0.01em; }
.masthead p { margin: 0; color: inherit; }
.masthead::before { content: ""; position: absolute; inset: -3rem -6rem; z-index: -1; background: radial-gradient(closest-side, rgb(10 20 50 / 0.4), transparent); }

:is(.toolbar, .choice) .segmented { background: rgb(255 255 255 / 0.07); }
:is(.toolbar, .choice) button { color: #d5deea; }
:is(.toolbar, .choice) button[aria-pressed="true"] { background: #e9f0f8; color: #0c1524; }

.cards { display: flex; gap: 0.4rem; max-width: 100%; margin: 0; padding: 0; list-style: none; overflow-x: auto; scrollbar-width: thin; pointer-events: auto; }
.cards li { display: grid; margin: 0; border-radius: 11px; background: var(--glass); }
.to-story { display: block; min-height: 0; padding: 0.15rem; border-top: 1px solid rgb(255 255 255 / 0.14); border-radius: 0 0 11px 11px; color: #e4ebf5; font-size: 0.78rem; text-align: center; outline-offset: -2px; }
.to-story:hover { background: rgb(255 255 255 / 0.1); }
.carcass { display: grid; grid-template-columns: 1fr; gap: 1px; width: 12.7rem; padding: 0.4rem 0.6rem; border-radius: 11px; text-align: start; white-space: nowrap; font-variant-numeric: tabular-nums; }
.carcass small { color: #c3cedd; font-size: 0.72rem; line-height: 1.25; }
.headline { display: flex; align-items: center; gap: 0.35rem; }
.state { margin-inline-start: auto; color: #e4ebf5; font-size: 0.78rem; }
.swatch { display: inline-block; flex: none; width: 0.65rem; height: 0.65rem; border-radius: 50%; }
.bar { display: flex; height: 4px; margin-top: 2px; overflow: hidden; border-radius: 2px; background: rgb(255 255 255 / 0.14); }
.bar > span { transition: width 0.25s linear; }
.meat { background: #e0564f; }
.hidden-meat { background: #f3c3ae; }
.saw { background: white; }
.followed { background: #86b6e6; }

.notes { position: fixed; top: 0.8rem; right: 0.8rem; display: grid; justify-items: end; gap: 3px; max-width: 46cqw; pointer-events: none; }
.notes p { display: flex; align-items: baseline; gap: 0.45rem; margin: 0; padding: 0.1rem 0.65rem; border-radius: 11px; background: rgb(9 16 28 / 0.55); color: white; font-size: 0.85rem; animation: appear 0.6s; transition: opacity 0.6s; }
.notes p:nth-last-child(3) { opacity: 0.8; }
.notes p:nth-last-child(4) { opacity: 0.6; }
@keyframes appear { from { opacity: 0; } }

/* The camera keeps its subject clear of this box, which stops short of the cards. */
.panel { position: relative; display: flex; flex-direction: column-reverse; justify-content: flex-end; gap: 3px; width: min(19rem, 100cqw - 1.6rem); min-height: 0; margin: 5.4rem 0.8rem 0.4rem; pointer-events: none; }
.panel:has(.choice) { min-height: 10rem; }
.watched { display: flex; flex-direction: column; min-height: 0; pointer-events: auto; padding: 0.4rem 0.4rem 0.6rem 0.8rem; border-radius: 11px; background: var(--glass); }
.watched header { display: flex; align-items: center; gap: 0.5rem; }
.watched h2 { margin: 0; font-size: 1.2rem; }
.watched p { margin: 0.15rem 0 0; }
.memories { overflow-y: auto; scrollbar-width: thin; }
.memory { display: flex; align-items: baseline; gap: 0.45rem; color: #c3cedd; font-size: 0.85rem; }
.choice { display: grid; justify-items: start; gap: 0.15rem; margin: 0.2rem 0 0.45rem 1.1rem; }
.choice small { color: #c3cedd; }

.name { display: inline; min-height: 0; padding: 0; border-radius: 3px; color: inherit; font: inherit; text-decoration: underline rgb(255 255 255 / 0.45); text-underline-offset: 0.18em; cursor: pointer; pointer-events: auto; }
.name:hover { color: white; text-decoration-color: white; }

main { --reader-width: 400px; }
main:has(.reader) .coast { right: var(--reader-width); }
.reader { position: fixed; inset: 0 0 0 auto; display: flex; flex-direction: column; width: var(--reader-width); background: #0d1626; font-variant-numeric: tabular-nums; }
.reader > header { display: flex; align-items: center; gap: 0.5rem; padding: 0.5rem 0.5rem 0.5rem 0.9rem; border-bottom: 1px solid rgb(255 255 255 / 0.12); }
.reader h2 { flex: 1; margin: 0; font-size: 1.25rem; }
.reader h3 { margin: 1.2rem 0 0.4rem; }
.reader p { margin: 0.4rem 0 0; }
.pages { flex: 1; padding: 0.2rem 0.9rem 1.2rem; overflow-y: auto; scrollbar-width: thin; outline: none; }

.contents, .contents :is(tr, th) { --row-background: #0d1626; background: #0d1626; }
.contents :is(th, td) { padding-inline: 0.25rem; white-space: normal; }
.contents th { vertical-align: bottom; }
.contents th:nth-child(n + 4) { width: 4.3rem; }
.contents tbody tr:hover { --row-background: #182338; }
.contents .row-link { display: inline-flex; align-items: center; gap: 0.4rem; font-weight: 600; }

.chart { display: block; width: 100%; max-width: 28rem; height: auto; }
.chart text { fill: #aab7c9; font-size: 12px; }
.chart .daylight { fill: #2c3b55; }
.chart .night { fill: #04070e; }
.chart .followed { fill: #86b6e6; fill-opacity: 0.7; }
.chart .saw { fill: white; }
.chart .rule { stroke: rgb(255 255 255 / 0.18); }
.chart .total { fill: white; font-weight: 700; }
.milestone line { stroke: #f2b84b; stroke-width: 1.5; stroke-dasharray: 4 2; }
.milestone text { fill: #f2b84b; stroke: #0d1626; stroke-width: 5; paint-order: stroke; }
.key, .key > span { display: flex; align-items: center; gap: 0.45rem; }
.key { gap: 1.1rem; }
.key .night { background: #04070e; outline: 1px solid #55657f; }

.lineage { outline: none; }
.lineage:focus-visible .current { outline: 2px solid #8fb8d8; outline-offset: -2px; }
.lineage [aria-expanded]:hover { background: #182338; }
/* However long a chain of followers is, its last bird has room. */
.lineage .tree-row { height: auto; padding-inline-start: min(var(--depth) * 0.9rem, 3rem + var(--depth) * 0.3rem, 45%); }
.lineage .tree-arrow { width: 1.7rem; padding: 0; }
.knower { display: grid; flex: 1; padding-block: 0.2rem; line-height: 1.35; white-space: normal; }
.who { display: flex; flex-wrap: wrap; align-items: center; gap: 0 0.4rem; }
.crown { display: flex; }
.crown svg { fill: white; stroke: white; }
.facts { color: #aab7c9; }
.facts span { white-space: nowrap; }

.reader .bar { height: 10px; }
.legend { margin: 0.5rem 0 0; padding: 0; list-style: none; }
.legend li { display: flex; align-items: center; gap: 0.45rem; margin: 0; }
.legend :is(strong, .end) { margin-inline-start: auto; }
.share-residents { background: white; }
.share-before { background: #f2b84b; }
.share-after { background: #86b6e6; }
.share-left { background: #e0564f; }
.story-notes { margin: 0; padding: 0; list-style: none; }
.story-notes li { margin: 0 0 0.45rem; }
.story-notes small { display: block; }

.hint { margin: 0; color: white; font-size: 0.85rem; text-align: center; padding: 0 0.6rem; border-radius: 9px; background: rgb(9 16 28 / 0.45); }
.help { width: min(36rem, 100vw - 2rem); max-width: none; padding-bottom: 0; }
.help h3 { margin-bottom: 0.2rem; }
.help ul { margin: 0 0 0.6rem; }
/* Its button has the focus, so a long help would open at its end if that weren't always in view. */
.help footer { position: sticky; bottom: 0; padding-block: 0.6rem 1.2rem; background: inherit; }

@container (max-width: 720px) or (max-height: 520px) {
  .foot { margin: auto 0.4rem 0.4rem; gap: 0.3rem; }
  .panel { margin-top: calc(2.6rem + var(--title-size) * 1.2); }
  /* The tools take two rows on a phone, and one when it's on its side. */
  .toolbar { gap: 0.25rem; padding: 0.25rem; }
  .toolbar button { padding-inline: 0.5rem; font-size: 14px; }
  .toolbar button:not([aria-label]) { padding-inline: 0.4rem; }
  .toolbar button:not([aria-label]) svg { display: none; }
  .hint { font-size: 0.8rem; }
  .notes p:nth-last-child(n + 3) { display: none; }
}

@container (max-width: 720px) {
  .notes { top: 4.9rem; right: auto; left: 0.8rem; justify-items: start; max-width: calc(100cqw - 1.6rem); }
  .carcass { width: 11.6rem; padding-inline: 0.5rem; }
  main:has(.watched) .notes p:not(:last-child) { display: none; }
}

/* A watched bird leaves room for the latest note, under its panel or beside it. In a tall window the bird goes under both. */
@container (max-width: 720px) and (orientation: portrait) {
  .panel { margin-bottom: clamp(4rem, 20cqh - 4.5rem, 6rem); }
  main:has(.watched) .notes { position: static; }
}

@container (max-width: 720px) and (orientation: landscape) {
  main:has(.watched) .notes { left: 20.2rem; max-width: calc(100cqw - 21rem); }
}

/* On a phone on its side, the notes would lie over a carcass if they were under the title. */
@container (667px <= width <= 720px) and (orientation: landscape) {
  .notes { top: 0.8rem; left: 15rem; max-width: calc(100cqw - 15.8rem); }
}

/* A bird also goes under its panel when there's too little room beside that, as when a story is open. */
@container (width < 667px) and (height > 520px) and (orientation: landscape) {
  .panel { margin-bottom: 4rem; }
}

/* A phone on its side has no room for more than each carcass's headline and bars. */
@media (max-height: 520px) {
  .hint, .carcass small { display: none; }
  .cards li { grid-auto-flow: column; }
  .to-story { padding-inline: 0.5rem; border-top: none; border-left: 1px solid rgb(255 255 255 / 0.14); border-radius: 0 11px 11px 0; }
}

/* On a phone, either way up, a story fills the screen. page/reader.stet has this query too. */
@media (max-width: 720px), (max-width: 960px) and (max-height: 520px) {
  .reader { width: 100%; }
  main:has(.reader) .coast { right: 0; visibility: hidden; }
}
