@import "stet/look";

/* Malbec and leather, on the cream of a reservations book. */
@palette { color: #8c1c2b; gray: warm }

:root {
  --font-heading: "Iowan Old Style", "Palatino Linotype", Georgia, "Liberation Serif", serif;
  --leather: #2c1416;
  --brass: #dcb573;
  --background: light-dark(#faf7f1, #171312);
  --font-size: 15px;
}

h1 { font-size: 2.1rem }
h2 { font: 600 1.4rem / 1.25 var(--font-heading) }
.card p, dialog form p { margin: 0 }
.flow > section, .columns > section { border-top: 1px solid var(--brass) }

/* The frame */
.shell > header, .shell > header > nav { background: var(--leather) }
.brand { font-family: var(--font-heading); font-size: 1.15rem; line-height: 1.15 }
.shell > header nav a { color: #e3d3c3 }
.shell.side > header nav a:is(:hover, [aria-current]) { background: #ffffff14; color: white }
.brand svg, .shell > header [aria-current] svg { color: var(--brass) }
.count { margin-inline-start: auto; background: var(--brass); color: var(--leather) }
.account { flex-wrap: nowrap; justify-content: space-between }
.account > a { display: flex; align-items: center; gap: .6rem; color: inherit; text-decoration: none }
.account small { display: block; color: var(--muted-foreground); text-transform: capitalize }
.person-buttons { flex: none }
.list > li:has(.person-buttons) { flex-wrap: wrap }
.role { text-transform: capitalize }
.form-card { max-width: 36rem }

/* Signing in */
.doorway { display: grid; min-height: 100dvh; grid-template-columns: 1fr 1fr }
.doorway > aside { display: grid; align-content: center; gap: 1rem; padding: 8%; background: var(--leather); color: #f3e7d6 }
.doorway > aside svg { width: 3.5rem; height: 3.5rem; color: var(--brass) }
.doorway > aside p { margin: 0 }
.doorway > main { width: min(100%, 28rem); padding: 2rem; place-self: center }
.wordmark { font: 600 clamp(2rem, 4.5vw, 3.5rem) / 1.1 var(--font-heading) }
.signed-out { visibility: hidden }
.sign-in-again { width: 26rem; border: 0; background: none; box-shadow: none }
.sign-in-again[open] { display: grid; gap: 1rem }
.sign-in-again > .row { order: -1 }
.sign-in-again::backdrop { background: var(--background) }

@media (max-width: 48rem) {
  .doorway { grid-template: auto 1fr / 1fr }
  .doorway > main { align-self: start }
}

/* Figures */
.stats > div { padding-top: 0; border: 0 }
.stats dd:first-of-type { font-family: var(--font-heading); font-size: clamp(1.4rem, 2.4vw, 2rem) }
.bar { height: .6rem; border-radius: 1rem; background: var(--border); overflow: hidden }
.bar > span { display: block; height: 100%; border-radius: inherit; background: var(--primary) }
.bar-row { display: grid; grid-template-columns: 1fr auto auto; gap: .25rem .75rem; align-items: baseline }
.bar-row .bar { grid-column: 1 / -1 }
.rate { display: inline-grid; grid-template-columns: 7rem 2.8rem; align-items: center; gap: .5rem }

/* Forms */
.pair { display: grid; gap: 1rem; grid-template-columns: repeat(auto-fit, minmax(13rem, 1fr)) }
.choices { display: flex; flex-flow: row wrap; gap: .5rem }
.choices label { margin: 0; padding: .55rem .8rem; border: 1px solid var(--border); border-radius: var(--radius); cursor: pointer }
.choices label:has(:checked) { border-color: var(--primary); background: color-mix(in srgb, var(--primary) 9%, transparent) }

/* An evening */
.badge.promised { background: light-dark(#eee3f5, #3a2847); color: light-dark(#59307a, #dcc2f0) }
.badge.lapsed { background: light-dark(#f3e4d4, #43301c); color: light-dark(#6b4216, #ecc9a0) }
.badge.honored { background: light-dark(#dde9f6, #1d3247); color: light-dark(#1d4670, #b5d3f2) }
.main-and-side { display: grid; gap: 2rem; align-items: start }
.story { white-space: pre-wrap; overflow-wrap: anywhere }
.history { margin: 0; padding: 0; list-style: none }
.history li { position: relative; margin: 0 0 0 .3rem; padding: 0 0 1rem 1.1rem; border-left: 1px solid var(--border) }
.history li:last-child { border-color: transparent; padding-bottom: 0 }
.history li::before { content: ""; position: absolute; top: .45rem; left: -.3rem; width: .55rem; height: .55rem; border-radius: 50%; background: var(--brass) }
.history p { margin: 0 }
.history blockquote { margin: .3rem 0; padding: .5rem .7rem; border: 1px solid var(--border); border-radius: var(--radius); background: var(--card); color: inherit }
.main-and-side form { max-width: none }
.main-and-side .stack > form > footer { padding-top: 0; border: 0 }

@media (min-width: 68rem) {
  .main-and-side { grid-template-columns: minmax(0, 1fr) 19rem }
}

/* Cards in a grid, for calls and for promises */
.shelf { --gap: .75rem; margin-top: 2rem }
.tickets { display: grid; gap: 1rem; grid-template-columns: repeat(auto-fill, minmax(min(100%, 18rem), 1fr)); margin: 0; padding: 0; list-style: none }
.ticket { position: relative; display: flex; flex-direction: column; gap: .4rem; margin: 0; overflow-wrap: anywhere }
.ticket h3 { font: 600 1.2rem var(--font-heading) }
.ticket > .row:first-child { flex-wrap: nowrap; align-items: baseline }
.ticket .end { flex: none }
.ticket h3 a { color: inherit; text-decoration: none }
.ticket > :last-child { margin-top: auto; padding-top: .4rem }
.ticket:has(.cover:hover) { border-color: var(--primary) }
.cover::after { content: ""; position: absolute; inset: 0 }
.excerpt { display: -webkit-box; -webkit-box-orient: vertical; -webkit-line-clamp: 2; overflow: hidden }

/* A call and its gesture */
.offers label { flex: 1 1 13rem }
.offers small { display: block; color: var(--muted-foreground) }
.offers label:has(:disabled) { opacity: .55; cursor: not-allowed }
.other-endings { padding-top: 1rem; border-top: 1px solid var(--border) }
.honored-day { padding-bottom: 1rem; border-bottom: 1px solid var(--border) }
.voucher { border-top: 3px solid var(--brass) }

/* The front desk */
.look-up { width: 100%; min-height: 3.25rem; font-size: 1.1rem }
.gesture { font: italic 1.25rem var(--font-heading); color: var(--primary-text); outline: 0 }
.ticket button { position: relative }
.ticket .muted { font-size: .85rem }
.ticket .muted + .muted { margin-top: -.3rem }

/* The four steps of an apology */
.track { display: grid; grid-template-columns: repeat(4, 1fr); margin: 0; padding: 0; list-style: none }
.track li { position: relative; display: grid; justify-items: center; margin: 0; font-size: .85rem; color: var(--muted-foreground) }
.track li + li::before { content: ""; position: absolute; top: 1.2rem; right: calc(50% + 1.6rem); width: calc(100% - 3.2rem); border-top: 2px dotted var(--border) }
.track .mark { display: grid; place-items: center; width: 2.5rem; height: 2.5rem; margin-bottom: .3rem; border: 1px solid var(--border); border-radius: 50% }
.track .done b { color: var(--foreground) }
.track .done .mark { border-color: var(--primary); background: var(--primary); color: var(--primary-foreground) }
.track li + .done::before { border-top: 2px solid var(--primary) }
