@import "stet/look";

/* The build works out the page's colors from this one, a North Sea blue. */
@palette { color: #0b6a8f }

/* Signing in, and the frame. */
.sign-in { width: 100%; max-width: 24rem; margin-inline: auto }
.signed-out { visibility: hidden }
.sign-in-again { width: 26rem; border: 0; background: none; box-shadow: none }
.sign-in-again[open] { display: grid; gap: 1rem }
.sign-in-again > .row { order: -1 }
.sign-in-again::backdrop { background: var(--background) }

.me { flex-wrap: nowrap }
.me > a { display: flex; align-items: center; gap: 0.5rem; min-width: 0; color: inherit; text-decoration: none }
.me > a > .wide-only { overflow: hidden; text-overflow: ellipsis; white-space: nowrap }
.sign-in > svg { width: 2.5rem; height: 2.5rem; color: var(--primary-text) }
.error-page:not(main *) { min-height: 100dvh; padding: 14vh max(1rem, 50% - 16rem) 2rem; background: linear-gradient(var(--background) 20%, var(--selected)) }
.error-page > h1 { margin-bottom: 1rem }
form.short { max-width: 28rem }

/* Forms. */
.form-dialog { width: 34rem }
.form-dialog[open] { display: grid; gap: 1rem }
.form-dialog > * { margin: 0 }
.pair { display: grid; grid-template-columns: repeat(auto-fit, minmax(11rem, 1fr)); gap: 1rem; align-items: start }

.calendar { display: grid; grid-template-columns: repeat(7, minmax(0, 1fr)); gap: 0.2rem; max-height: 17.3rem; overflow-y: auto }
.calendar label { display: flex; flex-direction: column; align-items: center; gap: 0.1rem; padding: 0.35rem 0; border-radius: var(--radius); background: var(--selected); font-size: 0.75rem; line-height: 1.2; text-align: center; cursor: pointer }
.calendar label:has(:checked) { background: none; color: var(--muted-foreground); text-decoration: line-through }

.preview { outline: none }
.preview > * { margin: 0 }
.preview ul { max-height: 15rem; overflow-y: auto }

/* Contacts and notes. */
:is(.contact-card, .verdict, .task, .history) :is(p, h2, blockquote) { margin: 0 }
.note { white-space: pre-line; overflow-wrap: anywhere }
.contact-card { display: grid; gap: 0.35rem; padding: 0.75rem 1rem; border-radius: var(--radius); background: var(--muted) }
.contact { display: flex; flex-wrap: wrap; gap: 0.25rem 1.25rem }
.contact > span { display: inline-flex; align-items: center; gap: 0.4rem; overflow-wrap: anywhere }
.contact svg { flex: none; width: 1em; height: 1em; color: var(--muted-foreground) }

/* Work and its history. */
label.inline { display: flex; align-items: center; gap: 0.5rem; white-space: nowrap }
.facts { margin-bottom: 0.75rem }
.facts dd { font-size: 1.1rem }

.history { list-style: none; padding: 0 }
.history > li { position: relative; display: grid; gap: 0.2rem; margin: 0 0 0 0.3rem; padding: 0 0 1.1rem 1.25rem; border-left: 2px solid var(--border) }
.history blockquote { padding: 0; border: 0; color: inherit; font-style: italic }
.history > li:last-child { border-color: transparent }
.history > li::before { content: ""; position: absolute; left: -6px; top: 0.35rem; width: 10px; height: 10px; border-radius: 50%; background: var(--primary) }

/* Each standing of a day has one color, wherever it's shown. */
:root { --quiet: light-dark(#6fb1cc, #3f86a3); --waiting-text: light-dark(#5540b0, #c0b4fa); --waiting-soft: light-dark(#f1eefd, #2b2645) }
.tone-within { --tone: var(--quiet); --tone-text: var(--muted-foreground); --tone-soft: var(--selected) }
.tone-to_ask { --tone: var(--warning-mark); --tone-text: var(--warning); --tone-soft: var(--warning-soft) }
.tone-waiting { --tone: light-dark(#7c66d9, #9d8cf0); --tone-text: var(--waiting-text); --tone-soft: var(--waiting-soft) }
.tone-stuck { --tone: var(--destructive-fill); --tone-text: var(--destructive); --tone-soft: var(--destructive-soft) }
.tone-passed { --tone: var(--input); --tone-text: var(--foreground); --tone-soft: var(--secondary) }
.toned { background: var(--tone-soft); color: var(--tone-text) }
.dot { display: inline-block; width: 0.6rem; height: 0.6rem; margin-inline-end: 0.45rem; border-radius: 50%; background: var(--tone) }

/* The overview. */
main > .alert { max-width: none }
.scrolls { overflow-x: auto }
.fortnight { display: grid; grid-template-columns: minmax(6rem, 9rem) minmax(min-content, 1fr); row-gap: 0.5rem }
.fortnight > .area { position: sticky; left: 0; z-index: 1; display: grid; align-content: center; padding-inline-end: 0.5rem; background: var(--background); overflow-wrap: anywhere }
.unresolved a, .title { font-weight: 600 }
.unresolved :is(a, small) { white-space: normal; overflow-wrap: anywhere }

/* A day's screen. */
.verdict { display: flex; flex-wrap: wrap; align-items: center; justify-content: space-between; gap: 1rem; padding: 1rem 1.25rem; border-radius: var(--radius); background: var(--tone-soft) }
.verdict > div { display: grid; gap: 0.25rem }
.verdict .button { background: var(--card) }
.verdict h2 { color: var(--tone-text); font-size: 1.3rem }
.verdict.tone-within h2 { color: var(--primary-text) }
.nearby { --plot-height: 6rem; min-width: min-content }
.day-work .stack { --gap: 0.4rem }
.day-work small { display: block; color: var(--muted-foreground) }
.day-work .blocked { white-space: normal; overflow-wrap: anywhere }
.points { flex: none; white-space: nowrap }
.moves button { color: var(--primary-text); background: var(--selected); font-weight: 600 }
.moves button:hover { background: var(--accent) }
.moves { --gap: 0.4rem }

.effects { display: grid; grid-template-columns: 1fr 1fr; gap: 0.75rem }
.effects > div { padding: 0.75rem 1rem; border: 1px solid var(--border); border-radius: var(--radius) }
.effects dd { margin: 0 }
.effects dt + dd { font-size: clamp(0.95rem, 3.6vw, 1.15rem); font-weight: 600 }

/* A request to follow, or a move to ask for. */
.task { display: flex; flex-wrap: wrap; align-items: flex-start; justify-content: space-between; gap: 0.75rem 1.5rem; padding: 0.9rem 1.1rem; border: 1px solid var(--border); border-inline-start: 4px solid var(--tone); border-radius: var(--radius); background: var(--card); overflow-wrap: anywhere }
.task > .stack { --gap: 0.4rem; margin: 0; flex: 1 1 20rem; min-width: 0 }
.task > .row { --gap: 0.25rem; margin: 0 }
.task .badge { margin-inline-start: 0.6rem }
.task small { display: block; color: var(--muted-foreground) }
.move { display: flex; align-items: center; gap: 0.5rem; font-weight: 600 }
.move a { color: inherit }
.move svg { width: 1em; height: 1em }
.concern { font-weight: 600 }

.answers { display: grid; gap: 0.5rem }
.answers label { display: flex; align-items: flex-start; gap: 0.6rem; padding: 0.6rem 0.8rem; border: 1px solid var(--border); border-radius: var(--radius); cursor: pointer }
.answers label:has(:checked) { border-color: var(--primary); background: var(--selected) }
.answers small { display: block }
.offered-load > p { margin: 0 }

/* Tables. */
/* A table would squeeze this to one letter, since a pasted link has to be able to break anywhere. */
.noted { display: grid; justify-items: start; min-width: 9rem; max-width: 22rem; white-space: normal; overflow-wrap: anywhere }
td.wraps, .wraps > .badge { white-space: normal }
.phrases > span { display: inline-block }
[data-status=Waiting], [data-status="Asked to move"] { background: var(--waiting-soft); color: var(--waiting-text) }
[data-status=Canceled] { background: none; color: var(--muted-foreground) }
[data-status=Agreed], [data-status="Offered another day"] { background: var(--success-soft); color: var(--success) }
[data-status=Refused], [data-status="Can't move"] { background: var(--destructive-soft); color: var(--destructive) }
