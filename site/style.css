@import "stet/look";

/* Indigo and paper, with red kept for quarantines. */
@palette { color: #24567a; gray: warm }

:root {
  --font-heading: "Iowan Old Style", "Palatino Linotype", "Hiragino Mincho ProN", Georgia, serif;
  --font-size: 15px;
  --quarantined: light-dark(#c5341c, #f0715a);
  --traced: light-dark(#b96f00, #eeb04c);
}

.brand { font-family: var(--font-heading) }
main section { border-top: 1px solid var(--border) }
h2 { font-family: var(--font-heading); font-size: 1.25rem }
.list small { white-space: normal }
.account { display: flex; text-decoration: none }
.field-pair { display: grid; grid-template-columns: 1fr 1fr; gap: 1rem }
.field-pair > * { min-width: 0 }
.full-width { max-width: none }
.short-form { max-width: 28rem }
.eyebrow { display: flex; align-items: center; gap: 0.4rem; color: var(--muted-foreground); font-size: 0.75rem; font-weight: 600; letter-spacing: 0.06em; text-transform: uppercase }

.welcome {
  --pond-size: min(15rem, 40vw);
  display: grid;
  grid-template-columns: repeat(auto-fit, minmax(min(18rem, 100%), 1fr));
  gap: 2rem 4rem;
  align-items: center;
  align-content: center;
  max-width: 56rem;
  min-height: 100dvh;
  margin-inline: auto;
  padding: 1.5rem;
}
.welcome h1 { font-size: 2.25rem }

.sign-in { width: 100%; max-width: 24rem; margin-inline: auto }
.signed-out { visibility: hidden }
.sign-in-again { width: 26rem; border: 0; background: none; box-shadow: none }
.sign-in-again[open] { display: grid; gap: 1rem }
.sign-in-again > .row { order: -1 }
.sign-in-again::backdrop { background: var(--background) }
