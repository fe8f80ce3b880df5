@import "stet/look";

/* The frame keeps to a quiet lagoon green and warm grays, so that the bands are the brightest things on a screen. */
@palette { color: #1f6f66; gray: warm }

:root { --font-heading: "Iowan Old Style", Charter, Georgia, serif }

/* ## Signing in */

.welcome {
  display: grid;
  grid-template-columns: repeat(auto-fit, minmax(min(20rem, 100%), 1fr));
  align-items: center;
  align-content: center;
  gap: 2rem 4rem;
  max-width: 58rem;
  min-height: 100dvh;
  margin-inline: auto;
  padding: 1.5rem;
}
.welcome h1 { font-size: 2.25rem; line-height: 1.1 }
.sign-in { width: 100%; max-width: 24rem; margin-inline: auto }
.signed-out { visibility: hidden }
.sign-in-again { width: 26rem; border: 0; background: none; box-shadow: none }
.sign-in-again[open] { display: grid; gap: 1rem }
.sign-in-again > .row { order: -1 }
.sign-in-again::backdrop { background: var(--background) }

/* ## Bands */

/* A band has the same color in light and dark mode, and on paper. */
.color-red    { --band: #d32f2f; --letter: #fff }
.color-orange { --band: #f78c1e; --letter: #111 }
.color-yellow { --band: #fbd936; --letter: #111 }
.color-lime   { --band: #a4db45; --letter: #111 }
.color-green  { --band: #1b7f45; --letter: #fff }
.color-aqua   { --band: #6fd6e8; --letter: #111 }
.color-blue   { --band: #2359d0; --letter: #fff }
.color-violet { --band: #7b3fc4; --letter: #fff }
.color-pink   { --band: #f9a0c8; --letter: #111 }
.color-white  { --band: #fff;    --letter: #111 }
.color-silver { --band: #b4b9bf; --letter: #111 }
.color-black  { --band: #1c1c1e; --letter: #fff }

.band {
  display: inline-grid;
  place-items: center;
  width: 1.9em;
  height: 1.5em;
  border: 1px solid color-mix(in srgb, var(--foreground) 35%, transparent);
  border-radius: .3em;
  background: linear-gradient(90deg, #0002, #fff3 30%, #0000 55%, #0002), var(--band);
  color: var(--letter);
  font-size: .85em;
  font-weight: 700;
  line-height: 1;
  print-color-adjust: exact;
}
.named-band { display: inline-flex; align-items: center; gap: .5em }
