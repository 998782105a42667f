@import "stet/look";

/* The green of a palm frond, on warm grays. */
@palette { color: #2f6b34; gray: warm }

:root { --font-heading: "Iowan Old Style", Charter, Georgia, serif }

.me { flex-wrap: nowrap; justify-content: space-between }
.me > a { display: flex; align-items: center; gap: 0.5rem; min-width: 0; color: inherit; text-decoration: none }
h1 a { color: inherit; text-decoration-color: var(--border) }
.short-form { max-width: 28rem }
form > p { margin-block: 0 }
.next-step { --gap: 0.875rem }
.next-step > h3 { padding-top: 0.875rem; border-top: 1px solid var(--border) }
.next-step > p { max-width: 40rem }
.next-step .count-form input { max-width: 14rem }
.changed-reports { display: grid; gap: 0.25rem }
.changed-reports > * { margin: 0 }
.count-correction { padding-top: 0.875rem; border-top: 1px solid var(--border) }
.form-dialog [role=combobox] { width: 100% }
.form-dialog { width: 28rem }
.form-dialog > h2 { margin-bottom: 1rem }

/* Three figures fit side by side on a phone. */
@media (max-width: 40rem) {
  .stats:has(> :nth-child(3):last-child) { grid-template-columns: repeat(3, auto); column-gap: 1rem }
}

/* Signing in */
.welcome { display: grid; min-height: 100dvh; align-content: start }
.welcome > .stack { width: 100%; max-width: 27rem; margin: auto; padding: 1.5rem }
.pitch { display: grid; align-content: center; gap: 1rem; padding: clamp(1.5rem, 6vw, 5rem); background: linear-gradient(160deg, #2f6b34, #14331a); color: #f3f7ee }
.pitch svg { width: 3.5rem; height: 3.5rem; color: #f5b64a }
.pitch h1 { font-size: clamp(2rem, 4vw, 3rem) }
.pitch p { max-width: 30rem; font-size: 1.125rem }
@media (min-width: 50rem) { .welcome { grid-template-columns: 1fr 1fr; align-content: stretch } }
.sign-in { width: 100%; max-width: 24rem; margin-inline: auto }
.signed-out { visibility: hidden }
.sign-in-again { width: 26rem; border: 0; background: none; box-shadow: none }
.sign-in-again[open] { display: grid; gap: 1rem }
.sign-in-again > .row { order: -1 }
.sign-in-again::backdrop { background: var(--background) }
fieldset[name=code], fieldset[name=nursery_id] { display: contents }
