@import "stet/look";

@palette { color: #1f6f5c; gray: warm }

:root {
  --radius: 0.7rem;
  --font-size: 15px;
  --font-heading: "Iowan Old Style", "Palatino Linotype", Charter, Georgia, serif;
}

/* Everything inherits this, since what people type may be one long word, such as a link. */
body { overflow-wrap: anywhere }

.brand { flex: none; font-family: var(--font-heading); font-size: 1.2rem }
.shell > header { height: auto; min-height: calc(13 * var(--spacing)) }
.shell > header > .row { flex: initial; flex-wrap: nowrap; min-width: 0; white-space: normal }
.account { display: flex; align-items: center; gap: 0.5rem; color: inherit; text-decoration: none }
.home-heading { justify-content: start; flex-wrap: nowrap; gap: 0.5rem }
.home-panel { display: grid; grid-template-columns: minmax(0, 1fr); gap: 2rem }
.home-panel :is(h2, h3, p, .row), .card :is(h2, h3, p) { margin: 0 }
h2, h3 { font-family: var(--font-heading) }
b { font-weight: 600 }

/* Each room has a hue, which tints its icon and its stretch of a visit's time bar. */
.room-kitchen { --hue: 75 }
.room-bathroom { --hue: 225 }
.room-bedroom { --hue: 300 }
.room-living { --hue: 35 }
.room-laundry { --hue: 350 }
.room-whole_home { --hue: 160 }

[class*="room-"] {
  --room-tint: light-dark(oklch(90% 0.065 var(--hue)), oklch(38% 0.06 var(--hue)));
  --room-ink: light-dark(oklch(36% 0.08 var(--hue)), oklch(92% 0.05 var(--hue)));
}

.typed { white-space: pre-wrap }
.note { display: flex; max-width: none; gap: 0.6rem; padding: 0.7rem 0.9rem; border-radius: 0.6rem; background: var(--muted) }
.note > svg { flex: none; margin-top: 0.15rem; color: var(--primary-text) }
.named { display: flex; align-items: center; gap: 0.7rem }
.labeled { display: flex; flex-wrap: wrap; align-items: center; gap: 0 0.5rem; min-width: 0 }
.field-pairs { display: grid; grid-template-columns: repeat(auto-fit, minmax(9.5rem, 1fr)); gap: 1rem; align-items: start }
.eyebrow { color: var(--primary-text); font-size: 0.75rem; font-weight: 600; letter-spacing: 0.06em; text-transform: uppercase }

/* Two lists side by side, or one above the other on a phone. */
.halves { display: grid; grid-template-columns: repeat(auto-fit, minmax(min(22rem, 100%), 1fr)); gap: 2rem 3rem; align-items: start }
.halves > section { display: grid; grid-template-columns: minmax(0, 1fr); gap: 0.4rem; margin: 0; padding: 0; border: 0 }
.halves form { max-width: none }
.halves h2 { font-size: 1.25rem }

.rows { margin: 0; padding: 0; list-style: none }
.rows > li { display: flex; align-items: center; gap: 0.75rem; margin: 0; padding-block: 0.65rem }
.rows > li + li { border-top: 1px solid var(--border) }
.words { display: grid; flex: 1; min-width: 0 }

.sign-in { width: 100%; max-width: 24rem; margin-inline: auto }
.signed-out { visibility: hidden }
.sign-in-again { width: 26rem; border: 0; background: none; box-shadow: none }
.sign-in-again[open] { display: grid; gap: 1rem }
.sign-in-again > .row { order: -1 }
.sign-in-again::backdrop { background: var(--background) }
fieldset[name=code] { display: contents }
