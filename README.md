# Asking for a Quiet Day

This is a web app for a team that keeps underwater construction noise in the North Sea within a daily allowance for each sea area. Liaisons enter the work that offshore operators plan, with its noise points and how far it could move. The app finds the days that are overloaded, suggests whom to ask to move, and follows each request to an answer. It never contacts an operator itself.

A request *holds room* on its new day. The work counts on both days until the operator answers, so two liaisons can't promise the same room.

## Running it
You need Stet, and Node 22.15 or later. Run this in the project's folder, which starts an empty server the first time:

    ADMIN_EMAIL=admin@example.com ADMIN_PASSWORD=a-quiet-day-at-sea stet run --watch

Then open http://127.0.0.1:8081, and sign in with that address and password. They're only for trying it on your own machine.

## Settling an overloaded day
1. Open **Areas**, and press **Add area**. Enter the name Dogger Bank and a daily allowance of 100, and press **Add**.
2. Open **Operators**, and press **Add operator**. Enter the company Northwind, and press **Add**.
3. Open **Work**, and press **Enter work**. Call it Blasting, choose Northwind and Dogger Bank, and give it the day 5 March 2035 and 70 noise points. Press **Add**.
4. Enter Piling in the same way, on the same day. Give it 60 points, and 2 days that it could move later. Its screen says "Dogger Bank on Mon 5 Mar has 130 of 100 points, 30 over."
5. Open the **Call list**. It suggests moving Piling to Tue 6 Mar 2035, and says "Mon 5 Mar is 30 over. Moving it would settle the day." Press **Ask to move**, and then **Record request**. Piling now counts on both days, and this is when you'd call Northwind.
6. Suppose that they agree. Press **Record answer**, choose **They agreed**, and press **Save answer**.
7. Open the **Overview**, which says "All quiet. Every day from today on is within its allowance." 5 March now has 70 points, and 6 March has 60.

An operator may instead refuse the day, say that the work can't move at all, or offer another day. If a change would overload a day on which a request holds room, the app warns you before it saves it.

Each day has a screen of its own, with every move that would help and why the other days aren't offered. **Requests** lists what was asked and what was said. A *campaign* is one vessel's work over many days, which you enter under **Work**, and can then slip or call off together. A coordinator invites the others under **Team**, and `stet run` prints each invitation's link in place of mailing it. NOTES.md has the exact rules.

## Limits that a team should know
- Each move on the call list is the best for its own day, so two can compete for the same room, or for one campaign's free day. Recording one takes the other away, so following the list can strand a day that other moves would have settled.
- A slip that starts in the past moves work that's already done, and nothing can put that back. Its preview doesn't follow changes to other work, so a slip can overload a day that the preview didn't show.
- Lowering an allowance takes held room without a warning.
- A refusal is permanent, even one that was recorded by mistake. It covers one piece of work, so another piece of the same campaign can still be asked for that day.
- An offer can't be recorded once the offered day has passed.
- The same work can be entered twice, and then counts twice.
- Searching a table for a day can find other days too. "Tue 2 Mar 2027" finds Tue 9 Mar 2027, by the 2 in its year.
- The Team screen doesn't show that an invitation couldn't be delivered or has run out. If an admin raises the role on someone else's invitation, that stands even once the admin has been removed.
- Letters that only look alike, such as a Cyrillic o and a Latin one, make a different name. So a member who uses them can pass for another in the history.
- Nothing limits how much a member enters. With 5,000 pieces of movable work on one day, that day's screen and the call list can both fail for lack of memory.

## What's proved
`stet prove --thorough` proves these of the server, for every input. Nothing is proved of the page.

These hold for every change that the server can save, even by a route that's added later:
- Work counts on its planned day unless it's canceled, and also on the day that it has been asked to move to.
- A request is only made for an overloaded day, when neither day has passed. It fits its new day when it's made, counting the room that others hold, and it never repeats a move that was refused for that work.
- A plan can't change while its request is waiting. Only an agreement or an offer then moves it, and that doesn't stretch how far it can move.
- Each change to work adds one true line to its history, with who made it and when. Work is never deleted, and its area, operator and campaign always exist.
- Only a coordinator changes the areas, and only its asker or a coordinator withdraws a request.
- A campaign's pieces have its operator, and no two of them count on the same day.
- No member or area is given a name that another has, and nor are two campaigns of one operator. None of those is given a name with a mark that sets the direction of text.

These hold for the calls that the server has now:
- A request is accepted exactly when it would help, as rule 10 in NOTES.md defines that. New work and answers are also accepted exactly when their rules allow. The exception is a stale screen: a request or an answer is refused if the work's plan or request has changed since the person saw it, and may be if a name has.
- An answer never moves work to a day that has passed, unless it's an agreement that confirms that the work was done. An edit never moves it to such a day.
- No plan, offer or change to a campaign takes held room unless each request that holds it was confirmed.
- A change to one piece of work touches no other. Entering, slipping or calling off a campaign changes just the pieces that it should.
- No operator is given a new name with a direction mark.
- The overview, a day's screen and a campaign's are sent each day's right load and standing, and the overview gets every overloaded day from today on. A day's screen gets every move that would help and no other, with the best first. The call list gets a best move for each day that needs one, and every waiting request, under the right operator.

The proofs say nothing of a call that panics, or of a screen that fails to load. They trust Stet's store to save a change whole or not at all, and to say who is calling and when. Rows that another release saved are only checked at the start, and only for their totals, areas, operators and campaigns.

## What's only tested
`stet test --thorough --scripts` tests the rest, and a few of its tests need Chromium.
- Everything on the page is only tested. That includes sending the change that the person meant, and confirming only the requests that a warning showed.
- So are the other things that the screens are sent, such as what a warning or a preview says, the reasons for a refusal, the flags, the histories, the Requests screen and the order of the call list.
- It's only tested that a fair edit, cancellation, reinstatement, campaign, slip or call-off is accepted, with no needless warning.
- The check that refuses a slip or a call-off is proved, but it's only tested that saving always makes it, with the right preview and date.
- Keeping out visitors and disabled members, who may invite and give roles, when an invitation ends, and that a liaison can't learn a member's email address are only tested.
- So are which spellings count as one name, which characters are direction marks, that operators' names differ, and that fair names and older ones are accepted.

A few more rules aren't proved, but are checked on every change, which saves nothing if it breaks one. Only a coordinator sets someone else's name, numbers and texts stay within their limits, and waiting work is never canceled or asked to go beyond its reach.

The tests compare the server with a plain model over generated steps, and try races, lost replies, crashes and restarts. They also run 6,000 pieces of work through the built server, and follow the example above. AGENTS.md says where the code and the tests are.

## Stet's parts
The page uses the look, data_table, dialog, toasts, tooltips, relative_time, avatar and icons. It leaves out combobox, since a team's operators and areas, and an operator's campaigns, fit in a plain select, and tabs and menus, since each screen has its own address and only a few buttons. Areas, Team, an operator's campaigns and the days in a preview are short lists and not tables. The days to leave out of a campaign are plain checkboxes, laid out as a calendar. The warning about held room is an AlertDialog and not `dialog.confirm`, so that its button can send the form again. The bars are drawn by hand, as there's no part for charts.

## Putting it online
Stet's pages are experimental. After changing a saved type, run `stet accept` and commit what it writes. Once someone has been invited, a release that doesn't record senders won't start on the data, and once a campaign has been entered, nor will one from before campaigns. The same goes for offers, once one has been recorded (`stet doc STORE-MIGRATIONS.back`).

For a hosting service, run `stet release --verify --target x86_64-linux-gnu` and then `stet deploy docker`, which adds a Dockerfile and out/backup. Ship everything in out/, and give it these settings. `stet doc DEPLOY BACKUPS` has the rest.
- HOST=0.0.0.0 serves other machines, and PORT is 8080 by default. HOSTS lists the names that people call it by, separated by commas, such as notes.example.com or a router's nas.lan or nas.fritz.box. The server refuses any other, apart from an address or a local name such as localhost.
- STET_BEHIND_PROXY=https says that a proxy in front of it handles TLS. With no proxy, as on a local network, set it to `none`. Passwords and cookies then travel unencrypted.
- DATA is the folder that it saves in, which has to be on a disk that lasts. After the first start, set DATA_THERE=1, so that it won't start empty if that disk is missing. Back it up with `out/backup --from FOLDER --to NEW_FOLDER`, and never with cp.
- ADMIN_EMAIL and ADMIN_PASSWORD add an admin. Use an address that's yours, since its mail can reset the password. If no admin can sign in, a new address adds another. Any admin can demote or disable the others.
- SMTP is the mail relay's HOST:PORT, and SMTP_LOGIN is user:password@HOST if it needs a login. MAIL_FROM is the sender's address, and SITE_URL is where a mail's links lead. Nobody can be invited without these.
