@import "stet/look";

/* The blue of a water pitch, and the orange of a Dutch shirt. The build works out the rest. */
@palette { color: #1554b4 }

:root {
  --radius: 10px;
  --pitch: #123f8c;
  --orange: #ff7a1a;
}

/* The frame */

nav .badge.warning { color: var(--warning); background: var(--warning-soft) }

.logo { width: 2rem; height: 2rem; flex: none }
.logo rect { fill: var(--pitch) }
.logo path { fill: none; stroke: white; stroke-width: 3; stroke-linecap: round }
.logo circle { fill: var(--orange) }

.tiles {
  display: grid;
  grid-template-columns: repeat(auto-fill, minmax(min(100%, 15rem), 1fr));
  gap: 0.75rem;
  padding: 0;
  list-style: none;
}

.tiles > li { margin: 0 }
.panels { align-items: start }
.with-icon { display: flex; align-items: center; gap: 0.5rem }
.with-icon > svg { flex: none; width: 1.125rem; height: 1.125rem }
.hint { display: block; margin-top: 0.25rem; color: var(--muted-foreground) }
.badge.child { font-size: 0.875rem; font-weight: 600 }
.secret-link > input { flex: 1 1 12rem; width: auto }
.message { display: grid; gap: 1rem; width: 100%; max-width: 36rem; margin-inline: auto; padding: 3rem 1rem }
.message > * { margin: 0 }
.short-form { max-width: 26rem }
.picker { display: grid; gap: 0.375rem }
.picker > span { font-weight: 500 }
.picker .field-error { flex-basis: 100%; padding-inline: 0.375rem; color: var(--destructive) }
footer > .start { margin-inline-end: auto }

/* The week */

.week-header { flex-wrap: nowrap }
.week-header > hgroup { flex: 1 1 0; min-width: 0 }
.week-header > nav { flex: none }
.verdict { --gap: 0.375rem; margin-top: -0.75rem }
.verdict .badge { font-size: 0.8125rem }
.empty > .button { margin-top: 0.75rem }
.alert.overbooked { max-width: none; overflow-wrap: anywhere }

.card.clash, .card.day { display: block; overflow: hidden; padding: 0 }
:is(.clash, .day) :is(h2, h3, p, .match, .timeline) { margin-block: 0 }
.clash > header, .day > header { display: flex; flex-wrap: nowrap; justify-content: start; gap: 0.75rem; margin: 0; padding: 0.875rem 1.25rem }
.day > header { flex-wrap: wrap; align-items: center; background: var(--muted) }
.card.clash { border-color: color-mix(in srgb, var(--destructive) 45%, transparent) }
.clash > header { color: var(--destructive); background: var(--destructive-soft) }
.clash > header > svg { flex: none; width: 1.5rem; height: 1.5rem }
.clash > header p { color: var(--foreground) }

.news { padding: 0.25rem 0.75rem; border-radius: var(--radius); background: var(--warning-soft); list-style: none }
.news > li { display: flex; align-items: center; gap: 0.75rem; margin: 0; padding-block: 0.375rem }
.news svg { flex: none; color: var(--warning) }
.news a { flex: 1; color: inherit; text-decoration: none; overflow-wrap: anywhere }
.news a:hover { text-decoration: underline }

.week-strip {
  display: grid;
  grid-template-columns: repeat(7, minmax(0, 1fr));
  gap: clamp(0.125rem, 0.6vw, 0.5rem);
  padding: 0;
  list-style: none;
}

.week-strip > li {
  display: grid;
  grid-template-columns: minmax(0, 1fr);
  align-content: start;
  gap: 0.25rem;
  margin: 0;
  padding: clamp(0.125rem, 0.8vw, 0.5rem);
  border: 1px solid var(--border);
  border-radius: var(--radius);
}

.week-strip > li > p { margin: 0; color: var(--muted-foreground); font-size: 0.8125rem }
.week-strip b { color: var(--foreground) }
.week-strip .badge { display: block; overflow: hidden; text-overflow: ellipsis; white-space: nowrap }
.week-strip .skipped { background: none; outline: 1px dashed; outline-offset: -1px }
.week-strip .skipped .starts { text-decoration: line-through }
.not-playing { display: flex; align-items: center; gap: 0.25rem; padding-bottom: 0.125rem; font-size: 0.75rem; white-space: normal }
.not-playing > svg { flex: none }
.not-playing > span { min-width: 0 }
.not-playing s { display: inline-block; overflow: hidden; max-width: 100%; text-overflow: ellipsis; vertical-align: bottom; white-space: nowrap }
.week-strip .drivers { justify-content: start; gap: 0.25rem; min-width: 0; padding-inline: 0.5rem; color: var(--muted-foreground) }
.week-strip .drivers.set { color: var(--primary-text); border-color: var(--ring); font-weight: 700 }
.strip-hint { margin-top: -0.375rem; font-size: 0.8125rem }
.week-strip > [aria-current] { border-color: var(--ring); background: var(--selected) }
.week-strip > .short { border-color: var(--destructive); box-shadow: inset 0 0 0 1px var(--destructive) }

.away { overflow-wrap: anywhere }
.away form :is(p, ul) { margin-block: 0 }

.match {
  display: grid;
  grid-template-columns: 4rem minmax(0, 1fr) minmax(0, 28rem);
  align-items: start;
  gap: 0.75rem 1rem;
  padding: 1rem 1.25rem;
  border-top: 1px solid var(--border);
}

.kick-off { color: var(--muted-foreground); font-size: 0.8125rem; font-variant-numeric: tabular-nums }
.kick-off b { display: block; color: var(--foreground); font-size: 1.25rem; line-height: 1.2 }
.about { display: grid; gap: 0.25rem; overflow-wrap: anywhere }
.about > .row { --gap: 0.5rem }
.about > p { color: var(--muted-foreground) }
.about h3 { font-size: 1rem }
.about h3 a { color: inherit; text-decoration: none }
.about h3 a:hover { text-decoration: underline }
.called-off :is(h3, .kick-off b) { color: var(--muted-foreground); text-decoration: line-through }

.transport { display: grid; grid-template-columns: minmax(0, 1fr); gap: 0.5rem }
.plan-menu { max-width: 100% }
.plan-menu > span { overflow: hidden; text-overflow: ellipsis }
.transport > :empty { display: none }
.request { color: var(--warning); font-weight: 500 }

.tile {
  display: grid;
  grid-template-columns: auto minmax(0, 1fr) auto;
  align-items: start;
  gap: 0.625rem;
  padding: 0.625rem 0.75rem;
  border-radius: var(--radius);
  background: var(--muted);
  overflow-wrap: anywhere;
}

.tile > svg { width: 1.25rem; height: 1.25rem }
.tile b { font-weight: 600 }
.tile a { white-space: nowrap }
.tile-buttons { display: grid; gap: 0.25rem; max-width: 10rem }
.tile.ride { background: var(--success-soft) }
.tile.ride > svg { color: var(--success) }
.tile.open-car { background: var(--selected) }
.tile.open-car > svg { color: var(--primary-text) }
.tile.at-risk { background: var(--destructive-soft) }
.tile.at-risk > svg, .tile .overbooked { color: var(--destructive) }

@media (width < 52rem) {
  .match { grid-template-columns: minmax(0, 1fr); gap: 0.5rem; padding-inline: 1rem }
  .kick-off b { display: inline }
  .about h3 { order: 1; flex-basis: 100% }
  .week-strip { text-align: center }
  .week-strip b { display: block }
  .week-strip .drivers { justify-content: center; padding-inline: 0 }
  .week-strip dialog { text-align: start }
  .week-strip .badge { padding-inline: 0; font-size: 0.6875rem }
  .not-playing { position: relative; justify-content: center }
  .not-playing > span { position: absolute; clip-path: inset(50%) }  /* It's still read aloud. */
}

/* Teams */

.team-card {
  display: grid;
  grid-template-columns: 1fr auto;
  align-content: start;
  gap: 0.25rem;
  height: 100%;
  color: inherit;
  text-decoration: none;
}

.team-card:hover { border-color: var(--ring) }
.team-card :is(h2, p) { margin: 0; overflow-wrap: anywhere }
.team-card p { grid-column: 1 / -1 }
.team-card .next-match { margin-top: 0.5rem; padding-top: 0.625rem; border-top: 1px solid var(--border) }
.next-match b { color: var(--primary-text) }

.struck { color: var(--muted-foreground); text-decoration: line-through }
.match-dialog { width: 36rem }
.fields { display: grid; grid-template-columns: repeat(auto-fit, minmax(9rem, 1fr)); gap: 1rem }

@media (width < 36rem) {
  .fields.times > :first-child, .fields.long > * { grid-column: 1 / -1 }
}

/* Signing in */

.welcome {
  display: grid;
  grid-template-columns: repeat(auto-fit, minmax(min(100%, 24rem), 1fr));
  align-items: center;
  min-height: 100dvh;
}

.welcome .sign-in { width: calc(100% - 2rem); margin-block: 2rem }

/* The background is a pitch, with its shooting circle in the corner. */
.pitch {
  display: grid;
  align-content: center;
  align-self: stretch;
  gap: 1.5rem;
  padding: clamp(1.5rem, 6vw, 5rem);
  color: white;
  background:
    radial-gradient(circle at 100% 100%, transparent 13rem, #fff3 13.05rem 13.25rem, transparent 13.3rem),
    radial-gradient(circle at 100% 100%, transparent 17rem, #fff2 17.05rem 17.15rem, transparent 17.2rem),
    var(--pitch);
}

.pitch h1 { font-size: clamp(1.75rem, 4vw, 3rem); line-height: 1.1 }
.pitch ul { display: grid; gap: 0.5rem; padding: 0; list-style: none }
.pitch li, .wordmark { display: flex; align-items: center; gap: 0.75rem }
.pitch li svg { flex: none; color: var(--orange) }
.pitch :is(h1, p, ul) { margin: 0 }
.wordmark { font-size: 1.125rem; font-weight: 600 }

.sign-in { width: 100%; max-width: 24rem; margin-inline: auto }
.signed-out { visibility: hidden }
.sign-in-again { width: 26rem; border: 0; background: none; box-shadow: none }
.sign-in-again[open] { display: grid; gap: 1rem }
.sign-in-again > .row { order: -1 }
.sign-in-again::backdrop { background: var(--background) }
fieldset[name=code] { display: contents }
