@import "stet/look";

/* The build works out the page's colors from this one. `stet doc PAGE-PARTS.look` has the other settings, and the classes. */
@palette { color: #6b3fa0; gray: warm }

:root { --radius: 10px; --font-size: 15px; --font-heading: "Iowan Old Style", Charter, Georgia, serif }

/* The frame */
body { background: var(--sidebar) }
h1 { font-size: 2rem; overflow-wrap: anywhere }
.brand { white-space: nowrap }
/* Between a phone and a laptop, the bar has no room for both icons and words. */
@media (48rem <= width <= 62rem) { .shell > header :is(nav svg, .wide-only) { display: none } }
.with-aside { margin-top: 1.25rem; display: grid; grid-template-columns: minmax(0, 1fr) 17rem; gap: 1.75rem; align-items: start }
@media (max-width: 56rem) { .with-aside { grid-template-columns: minmax(0, 1fr) } }
aside { display: grid; gap: 1.5rem }
aside section { display: grid; gap: 0.6rem }
aside h2 { font-size: 1.15rem }
aside p, aside .card ul { color: var(--muted-foreground); font-size: 0.875rem }
aside .card ul { display: grid; gap: 0.4rem; padding-inline-start: 1.1rem }
:is(aside section, .thread-heading, .post, .rows div) > :is(h1, h2, p, ul, header, footer, .row, .replied-to) { margin-block: 0 }
dialog:has(> form) { width: 34rem }
dialog > form > p { margin-block: 0 }
nav .count { background: var(--primary); color: var(--primary-foreground) }
.news { width: 0.5rem; height: 0.5rem; border-radius: 50%; background: var(--primary) }
@media (width < 48rem) {
  a:has(> .news) { position: relative }
  .news { position: absolute; top: 0.4rem; inset-inline-start: calc(50% + 0.7rem) }
}
.back { display: inline-flex; gap: 0.35rem; align-items: center; text-decoration: none }
.disablings > div { display: grid; gap: 0.5rem; justify-items: start; overflow-wrap: anywhere }
.disablings :is(ul, p) { margin: 0 }
/* The look pulls in a button's icon, but not a link's, and a menu has both. */
[role=menuitem] > svg:first-child { margin-inline-start: -0.15em }
textarea { min-height: 5.5rem }
textarea.tall { min-height: 12rem }

/* What people wrote. Only this keeps line breaks, since it's capped so that a full thread can be drawn. */
.typed { white-space: pre-wrap; overflow-wrap: anywhere }
@media screen {
  .typed { max-height: 320rem; overflow: auto }
  /* One that's off the screen isn't laid out, which would take seconds for hundreds of them. */
  .typed.folded {
    max-height: 20rem; padding: 0.5rem 0.75rem; border: 1px solid var(--input); border-radius: var(--radius);
    content-visibility: auto; contain-intrinsic-height: 20rem;
  }
}
.typed.folded + small { margin: 0 }

/* Masks */
.mask { flex: none; width: var(--mask-size, 2.5rem); height: var(--mask-size, 2.5rem) }
@media (prefers-color-scheme: dark) { .mask { filter: brightness(1.35) } }
aside .card { --mask-size: 4rem }
.mask-wall { --mask-size: 6rem; display: grid; grid-template-columns: repeat(auto-fill, minmax(16rem, 1fr)); gap: 1rem; padding: 0 }
.mask-wall li { position: relative; display: flex; flex-direction: column; gap: 0.5rem; align-items: center; margin: 0; text-align: center }
.mask-wall li:hover { border-color: var(--ring) }
.mask-wall li > * { margin: 0 }
.mask-wall a { color: inherit; text-decoration: none; overflow-wrap: anywhere }
.unread { display: flex; gap: 0.4rem; align-items: center; color: var(--primary-text); font-weight: 600 }
.unread .news { position: static }
.voices { --mask-size: 1.9rem; display: grid; gap: 0.5rem; padding: 0 }
.voices li { display: flex; gap: 0.6rem; align-items: center }

/* Lists of threads */
#top { scroll-margin: 10rem }
.filters { display: flex; flex-wrap: wrap; gap: 0.75rem }
.filters > input { flex: 1 1 14rem; width: auto }
.chips { display: flex; flex-basis: 100%; gap: 0.4rem; margin: -3px; padding: 3px; overflow-x: auto }
.chips > button { flex: none; border-radius: 2rem }
.chips > [aria-pressed=true] { border-color: transparent; background: var(--foreground); color: var(--background) }
.chips.statuses { flex: 1 1 auto }
.awaiting { align-self: center; margin: 0 }
.rows { padding: 0; overflow: hidden }
.rows > li { --mask-size: 3rem; position: relative; display: flex; gap: 1rem; padding: 1.1rem 1.25rem }
.rows > li + li { border-top: 1px solid var(--border) }
.rows > li:hover { background: var(--muted) }
.rows > li > .mask + div { display: grid; flex: 1; gap: 0.35rem; min-width: 0; overflow-wrap: anywhere }
.rows h2 { font-size: 1.2rem }
.rows h2 a { color: inherit; text-decoration: none }
.rows h2 a::after, .mask-wall a::after { content: ""; position: absolute; inset: 0 }
.excerpt { display: -webkit-box; -webkit-box-orient: vertical; -webkit-line-clamp: 2; overflow: hidden; color: var(--muted-foreground) }
.details { display: flex; flex-wrap: wrap; gap: 0.25rem 1rem; align-items: center; color: var(--muted-foreground); font-size: 0.82rem }
.details > span { display: inline-flex; gap: 0.3rem; align-items: center }
.crowd { --mask-size: 2rem; width: 10rem; align-self: center; text-align: end; white-space: nowrap }
.crowd > * { display: inline-block; margin-inline-start: 1px; vertical-align: middle }

/* A thread */
.thread-heading { display: grid; gap: 0.6rem; justify-items: start }
.post { display: grid; grid-template-columns: minmax(0, 1fr); gap: 0.7rem; padding: 1rem 1.25rem; scroll-margin: 5rem }
.post:target { border-color: var(--ring) }
.post > header, .post > footer { display: flex; flex-wrap: wrap; gap: 0.5rem; align-items: center }
.post > footer { justify-content: start; padding: 0 }
.post > footer > .ghost { color: var(--muted-foreground) }
.words { max-width: 80ch; font-size: 1rem; line-height: 1.6 }
.words.gone { color: var(--muted-foreground); font-style: italic }
.post .agree[aria-pressed=true] { background: var(--selected); color: var(--primary-text) }
.agree:disabled { opacity: 1 }
.replied-to {
  overflow: hidden; padding-inline-start: 0.7rem; border-inline-start: 3px solid var(--border);
  color: var(--muted-foreground); font-size: 0.875rem; text-decoration: none; text-overflow: ellipsis; white-space: nowrap;
}
.reply { --mask-size: 2rem; gap: 0.75rem }

/* Answers. The solid band is something that no post can have. */
.answer {
  display: grid; grid-template-columns: minmax(0, 1fr); gap: 0.7rem; max-width: none; padding: 0 1.25rem 1rem; overflow: hidden;
  border: 2px solid var(--primary); border-radius: 4px; background: var(--selected); scroll-margin: 5rem;
}
.answer > :is(p, header, footer, .row) { margin-block: 0 }
.answer > header {
  display: flex; gap: 0.5rem; align-items: center; margin-inline: -1.25rem; padding: 0.5rem 1.25rem;
  background: var(--primary); color: var(--primary-foreground);
}
.answer > header small { color: inherit }
.answer.gone { padding-top: 1rem; border: 2px dashed var(--input); background: none }
.badge.thread-status { padding-inline: 0.6rem; border-radius: 2rem; box-shadow: inset 0 0 0 1px currentColor }
.signature { display: flex; flex-wrap: wrap; gap: 0 0.75rem; align-items: baseline }
.signature, .signer { overflow-wrap: anywhere }
.signature strong { font-family: var(--font-heading); font-size: 1.15rem }

/* Strikes */
.byline { display: grid; flex: 1 1 9rem; min-width: 0 }
.byline a { overflow: hidden; color: var(--muted-foreground); font-size: 0.875rem; text-overflow: ellipsis; white-space: nowrap }
.story { display: grid; gap: 0.9rem; margin: 0; padding: 0.9rem 1rem; border-radius: var(--radius); background: var(--muted) }
.story li { display: grid; grid-template-columns: auto minmax(0, 1fr); gap: 0.7rem }
.story svg { margin-top: 0.15rem; color: var(--muted-foreground) }
.story small { margin-inline-start: 0.6rem; color: var(--muted-foreground); font-size: 0.82rem }
.story p { margin: 0.1rem 0 0 }
.tally { display: flex; flex-wrap: wrap; gap: 1rem 1.5rem; align-items: center }
.tally hgroup { flex: 1 1 16rem; margin: 0 }
.pips { display: flex; gap: 0.5rem }
.pips span { display: grid; place-items: center; width: 2.75rem; height: 2.75rem; border: 2px dashed var(--input); border-radius: 50% }
.pips .struck { border: 0; background: var(--destructive-fill); color: var(--destructive-foreground) }
fieldset[name=also_show] { display: contents }
.grounds { display: grid; gap: 0.5rem }
.choice small { display: block; color: var(--muted-foreground) }

/* The guide */
.points small { white-space: normal }
.promises { display: grid; grid-column: 1 / -1; grid-template-columns: repeat(auto-fit, minmax(15rem, 1fr)); gap: 2rem; padding: 0 }
.promises li { display: grid; gap: 0.4rem; align-content: start; margin: 0 }
.promises li > * { margin: 0 }
.promises svg { width: 1.75rem; height: 1.75rem; color: var(--primary-text) }
.promises p { color: var(--muted-foreground) }

/* Signing in */
.welcome {
  display: grid; grid-template-columns: minmax(0, 1fr) 23rem; gap: 4rem; align-content: center; align-items: center;
  max-width: 68rem; min-height: 100dvh; margin-inline: auto; padding: 2rem 1.25rem;
}
@media (max-width: 56rem) { .welcome { grid-template-columns: minmax(0, 1fr); gap: 2rem } }
.welcome h1 { font-size: clamp(2.25rem, 6vw, 3.75rem); line-height: 1.05 }
.lead { color: var(--muted-foreground); font-size: 1.2rem }
.parade { display: grid; grid-template-columns: repeat(5, minmax(0, 5.5rem)); gap: 0.6rem; padding: 0 }
.parade li { display: grid; gap: 0.4rem; align-content: start; margin: 0; color: var(--muted-foreground); font-size: 0.75rem; text-align: center }
.parade .mask { width: 100%; height: auto }
.sign-in { width: 100%; max-width: 24rem; margin-inline: auto }
.signed-out { visibility: hidden }
.sign-in-again { width: 26rem; border: 0; background: none; box-shadow: none }
.sign-in-again[open] { display: grid; gap: 1rem }
.sign-in-again > .row { order: -1 }
.sign-in-again::backdrop { background: var(--background) }
