# Asking for a Quiet Day

A web app for a North Sea noise team. It finds the days on which planned offshore work is over a sea area's noise allowance, says which operators to ask to move, and follows each request to an answer.

    ADMIN_EMAIL=you@example.com ADMIN_PASSWORD=… stet run --watch

Open http://127.0.0.1:8081 and sign in as that admin. Add the sea areas, and invite the others under Team. `stet run` prints each invitation's link in place of mailing it. It and the tests need Node 22.15 or later.

| Screen | What it's for |
|-|-|
| Overview | Two weeks of each area against its allowance, and every unresolved day |
| A day | Its work, every move that would help, and why the other days aren't offered |
| Call list | Whom to contact next: one move for each overloaded day, and the requests that are waiting |
| Requests | What was asked, and what was said |
| Work, Operators | The plans with their history, and the contact list |
| Areas, Team | The coordinator's allowances and invitations |

NOTES.md has the rules, and what the brief left open. In the code, start with src/work.stet, src/moves.stet and src/state.stet. The page is in site/src/.

## What's proved
`stet prove` shows these for every change that the server can save, and each change is checked against them as well:
- Work counts on its planned day unless it's canceled, and also on the day that it has been asked to move to.
- A request never takes its new day over the allowance, counting the room that other requests hold.
- While a request is waiting, its plan can't change. When it ends, the work is on the new day if the outcome is agreement, and otherwise on the old one.
- Work is never again asked to move to a day that was refused for it.
- Each change to work adds one line to its history, in the name of whoever made it, and leaves the earlier lines alone.
- Only a coordinator changes the areas, and only the asker or a coordinator withdraws a request.
- Work's area and operator always exist.

It also shows these of the functions that the screens are made from:
- The days that are found for a piece of work are exactly those that rule 10 in NOTES.md allows. Gathering a day's work and ranking its moves are only tested.
- The overloaded days that are found are all of those from the given day on, and no others.
- An agreed move doesn't change which days are within the work's reach.

The proofs take Stet's store on trust.

## What's only tested
`stet test --scripts` covers the rest: everything on the page, each day's standing, the call list and the reminders, and that visitors and people who've been disabled are kept out. It also tries races between liaisons, stale screens, lost replies, crashes and restarts, compares loads and suggestions with a plain model, and runs 6,000 pieces of work through the built server.

## Stet's parts
The page uses the look, data_table, dialog, toasts, tooltips, relative_time, avatar and icons. It leaves out combobox, since a team's operators and areas fit in a plain select, and tabs and menus, since each screen has its own address and only a few buttons. Areas and Team are short lists and not tables. The bars are drawn by hand, as there's no part for charts.

## Putting it online
Stet's pages are experimental. After changing a saved type, run `stet accept` and commit what it writes.

For a hosting service, run `stet release --verify --target x86_64-linux-gnu` and then `stet deploy docker`, which adds a Dockerfile and out/backup. Ship everything in out/, and give it these settings. `stet doc DEPLOY BACKUPS` has the rest.
- HOST=0.0.0.0 serves other machines, and PORT is 8080 by default. HOSTS lists the names that people call it by, separated by commas, such as notes.example.com or a router's nas.lan or nas.fritz.box. The server refuses any other, apart from an address or a local name such as localhost.
- STET_BEHIND_PROXY=https says that a proxy in front of it handles TLS. With no proxy, as on a local network, set it to `none`. Passwords and cookies then travel unencrypted.
- DATA is the folder that it saves in, which has to be on a disk that lasts. After the first start, set DATA_THERE=1, so that it won't start empty if that disk is missing. Back it up with `out/backup --from FOLDER --to NEW_FOLDER`, and never with cp.
- ADMIN_EMAIL and ADMIN_PASSWORD add an admin. Use an address that's yours, since its mail can reset the password. If no admin can sign in, a new address adds another. Any admin can demote or disable the others.
- SMTP is the mail relay's HOST:PORT, and SMTP_LOGIN is user:password@HOST if it needs a login. MAIL_FROM is the sender's address, and SITE_URL is where a mail's links lead. Nobody can be invited without these.
