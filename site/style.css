@import "stet/look";

/* The build works out the page's colors from this one. `stet doc PAGE-PARTS.look` has the other settings, and the classes. */
@palette { color: #0b6a8f }

.sign-in { width: 100%; max-width: 24rem; margin-inline: auto }
.signed-out { visibility: hidden }
.sign-in-again { width: 26rem; border: 0; background: none; box-shadow: none }
.sign-in-again[open] { display: grid; gap: 1rem }
.sign-in-again > .row { order: -1 }
.sign-in-again::backdrop { background: var(--background) }
fieldset[name=code] { display: contents }

.me { flex-wrap: nowrap }
.me > a { display: flex; align-items: center; gap: 0.5rem; min-width: 0; color: inherit; text-decoration: none }
.me > a > .wide-only { overflow: hidden; text-overflow: ellipsis; white-space: nowrap }
.sign-in > svg { width: 2.5rem; height: 2.5rem; color: var(--primary-text) }
main:has(> .sign-in) { padding-top: 12vh }
form.short { max-width: 28rem }

.form-dialog { width: 34rem }
.form-dialog > h2 { margin-bottom: 1rem }
.pair { display: grid; grid-template-columns: repeat(auto-fit, minmax(11rem, 1fr)); gap: 1rem; align-items: start }

.note { white-space: pre-line; overflow-wrap: anywhere }
.contact { display: flex; flex-wrap: wrap; gap: 0.25rem 1.25rem }
.contact > span { display: inline-flex; align-items: center; gap: 0.4rem; overflow-wrap: anywhere }
.contact svg { flex: none; width: 1em; height: 1em; color: var(--muted-foreground) }
