# Asking for a Quiet Day

A web app for a North Sea noise team. It finds the days on which planned offshore work is over a sea area's noise allowance, says which operators to ask to move, and follows each request to an answer. It never contacts an operator itself.

    ADMIN_EMAIL=you@example.com ADMIN_PASSWORD=… stet run --watch

Open http://127.0.0.1:8081 and sign in as that admin. Add the sea areas, and invite the others under Team. `stet run` prints each invitation's link in place of mailing it. It and the tests need Node 22.15 or later, and a few tests need Chromium.

| Screen | What it's for |
|-|-|
| Overview | Two weeks of each area against its allowance, and every unresolved day |
| A day | Its work, every move that would help, and why the other days aren't offered |
| Call list | Whom to contact next: one move for each overloaded day, and the requests that are waiting |
| Requests | What was asked, and what was said |
| Work, Operators | The plans with their history, and the contact list |
| A campaign | One vessel's pieces by day, to slip or call off together. It's reached from its operator or a piece |
| Areas, Team | The coordinator's allowances and invitations |

NOTES.md has the rules. In the code, start with src/work.stet, src/moves.stet and src/state.stet. Campaigns are in src/campaigns.stet and src/campaign_changes.stet. The page is in site/src/.

## What's proved
These are proved of the server, and not of the page. A change *takes held room* if it raises a day's load, from today on, and leaves it overloaded while a request holds room there.

**For every change that the server can save,** including by a route that's added later (src/state.stet and src/rules.stet). Each change is checked against these as it's saved, too.
- Work counts on its planned day unless it's canceled, and also on the day that it has been asked to move to.
- A request is only made for an overloaded day, when neither day has passed. It has to fit its new day, counting the room that other requests hold. That day can still be overloaded later, by a plan, an offer or a lower allowance.
- While a request is waiting, its plan can't change.
- Agreement moves the work to the new day, and an offer moves it to the offered day, which is neither of the request's two. Both keep its first and last possible days.
- "Can't move at all" fixes the work on the old day, and a refusal or a withdrawal leaves the plan as it was. No outcome changes the title, operator, area or points.
- A piece of work is never again asked to move to a day that was refused for it, including by an offer of another day. Other pieces of its campaign still can be.
- Each change to work adds one line to its history, and leaves the earlier lines alone. The saved line has the account that made the change, the time, and what really happened.
- Only a coordinator changes the areas, and only the asker or a coordinator withdraws a request.
- Two pieces of one campaign never count on the same day, planned or asked for, in any area. A campaign's pieces always have its operator.
- No member or area is given a name that another has, and an operator's campaigns have different names. Which spellings count as the same name is only tested.
- No member, area or campaign is given a name with a mark that sets the direction of text. Which characters those are is only tested.
- Work's area, operator and campaign always exist, and work is never deleted.

**Of what the server accepts** (src/requests.stet and src/plans.stet). Each of these saves the day, outcome, plan or cancellation that it was given, and changes no other work.
- A request is accepted if rule 10 in NOTES.md allows it, and only then.
- A follow-up, an agreement or either kind of refusal is accepted for any waiting request, however late it is and however full the new day has become. So is a withdrawal by the asker or a coordinator. But if the new day has passed, an agreement is accepted only with a confirmation that the work was done then. No other answer moves work to a day that has passed.
- An offer is accepted, however late, exactly when its day is within the work's reach, hasn't passed, is neither of the request's two, isn't occupied by the work's campaign, and takes no held room without a confirmation. The work then counts on that day and on no other, and the rest of each day's load is as it was.
- All of those are refused if the work's plan or request is no longer the one that the person saw. They may also be refused if its operator, area or campaign has been renamed since.
- New work is accepted exactly when its operator and area exist, its day hasn't passed, any campaign that it names is its operator's and doesn't occupy that day, and it takes no held room without a confirmation.
- An edit never moves work to a day that has passed.
- Entering, editing or reinstating work, or recording an answer, only takes held room if every request that holds room there was confirmed. Lowering an allowance needs no confirmation.

**Of operators** (src/operators.stet). The function that saves one never gives it a new name with a direction mark.

**Of a whole campaign** (src/campaigns.stet and src/campaign_changes.stet).
- Entering one adds a piece, as it was typed, for each day that isn't left out, and adds or changes no other work. It's refused if it spans over 180 days, has no day left, or has one that has passed. Renaming one changes no work.
- A slip moves each of its uncanceled pieces from the starting day on by the days that were given, and calling off cancels them. Each gets one line of history. Nothing else about them changes, and no other work does.
- Entering or slipping one only takes held room if every request that holds room there was confirmed.
- The check before a slip or a call-off refuses it in each of these cases. That saving always makes this check, with the right preview and today's date, is only tested.
  - It would change nothing, or change a piece that's waiting for an answer.
  - One of its pieces has come, gone or changed since the preview.
  - It would put a piece on a day that has passed, or on one that's occupied by a piece that isn't moving.

**Of what the screens are sent** (src/screen_specs.stet, src/moves.stet, src/requests.stet and src/campaigns.stet).
- A day's screen gets every move that rule 10 allows and no other, with the best first, and with the right loads and the right amount left over.
- Each day on the overview, a day's screen or a campaign's has the right load and standing. It's "No move helps" exactly when it's overloaded, hasn't passed, needs more than its requests could still free, and no move would help it.
- A request whose new day has passed never makes a day "Waiting for answers". Nor does it count toward what a move would leave over, or which is best.
- The unresolved days are all of the overloaded days from today on, each once, with the soonest first.
- The call list has one move for each day that needs a request, and for no other. No move for that day is better, and it's under the work's own operator. The count of days that no move helps is right.
- Every waiting request is on the call list, under its operator and with its own two days.
- The load for an offered day is the other work's, planned or asked for, plus this work's points once, with the area's allowance.
- A campaign's screen gets all of its pieces and no other work.

**Where the proofs stop.**
- What the page sends and draws is only tested. That includes sending the change that the person meant, such as a slip and not a call-off, confirming only the requests that a warning showed, and saying that work was done only if that was ticked.
- The rest of what the screens are sent is only tested, such as the lists of work, a piece's history, the Requests screen, and the days and loads in a warning or a preview.
- It's only tested that a fair edit, cancellation, reinstatement, campaign, slip or call-off is accepted, with no needless warning.
- They say nothing of a call that panics, or of a screen or a piece of work that fails to load. That those load at all is only tested.
- They trust Stet's store to save a change whole or not at all, and to say who is calling, their role and the time.
- They cover this release's changes. Rows that another release saved are checked at the start for their totals, areas, operators and campaigns, including one piece a day, and for nothing else.

## What's checked as it runs
These aren't proved, but a change that breaks one saves nothing:
- Only a coordinator sets someone else's name.
- Numbers and texts are within their limits, and work that's waiting isn't canceled or asked to go beyond its reach.

## What's only tested
`stet test --scripts` covers the rest:
- Everything on the page, including the words for each standing, outcome and flag, what Slip does with its Days, what a table's search finds, and that the tables fit the window.
- The names and contact details in a reply, which days and areas the overview shows, that no move is listed twice, why a day isn't suggested and who refused it, the reason that's given for refusing an offer, the order of the calls, of their moves, of waiting requests and of a campaign's pieces, which campaigns a history names, the flags, what a warning says, and the Requests screen.
- That visitors and people who've been disabled are kept out, who may invite people and give roles, and that a liaison can't learn a member's email address.
- That an invitation ends when its sender is disabled or demoted. src/invitations.tests plays generated steps for that.
- That two operators don't have the same name, and that fair names are accepted.
- That names from an earlier release stay, and stop no other change. test/old_names.py runs the built server on such data.

src/model.tests plays generated steps against the server and a plain model, with two areas, two operators, three people, edits, offers, late agreements, campaigns and passing days. After each step it compares the plans, each day's load, standing and order of moves, the unresolved days, the call list, the request log and each campaign's pieces, and it checks each preview, each warning, each offered day's load and who gave each refusal. src/state.tests breaks each rule on purpose, since a rule that allowed too much would still be proved. Other tests try races between liaisons, stale screens, lost replies, crashes and restarts, and run 6,000 pieces of work, a campaign of 1,000 pieces, and a plan and an offer that take the room of 1,000 requests, through the built server.

## Limits that a team should know
- Each move on the call list is the best for its own day, so two can compete for the same room, or for one campaign's free day. Recording one takes the other away, so following the list can strand a day that other moves would have settled.
- A slip that starts in the past moves work that's already done, and nothing can put that back. Its preview doesn't follow changes to other work, so a slip can overload a day that the preview didn't show.
- Lowering an allowance takes held room without a warning.
- A refusal is permanent, even one that was recorded by mistake. It covers one piece of work, so another piece of the same campaign can still be asked for that day.
- An offer can't be recorded once the offered day has passed.
- The same work can be entered twice, and then counts twice.
- Searching a table for a day can find other days too. "Tue 2 Mar 2027" finds Tue 9 Mar 2027, by the 2 in its year.
- The Team screen doesn't show that an invitation couldn't be delivered or has run out. If an admin raises the role on someone else's invitation, that stands even once the admin has been removed.
- Letters that only look alike, such as a Cyrillic o and a Latin one, make a different name. So a member who uses them can pass for another in the history.
- Nothing limits how much a member enters. With 5,000 pieces of movable work on one day, that day's screen and the call list can both fail for lack of memory.

## Stet's parts
The page uses the look, data_table, dialog, toasts, tooltips, relative_time, avatar and icons. It leaves out combobox, since a team's operators and areas, and an operator's campaigns, fit in a plain select, and tabs and menus, since each screen has its own address and only a few buttons. Areas, Team, an operator's campaigns and the days in a preview are short lists and not tables. The days to leave out of a campaign are plain checkboxes, laid out as a calendar. The warning about held room is an AlertDialog and not `dialog.confirm`, so that its button can send the form again. The bars are drawn by hand, as there's no part for charts.

## Putting it online
Stet's pages are experimental. After changing a saved type, run `stet accept` and commit what it writes. Once someone has been invited, a release that doesn't record senders won't start on the data, and once a campaign has been entered, nor will one from before campaigns. The same goes for offers, once one has been recorded (`stet doc STORE-MIGRATIONS.back`).

For a hosting service, run `stet release --verify --target x86_64-linux-gnu` and then `stet deploy docker`, which adds a Dockerfile and out/backup. Ship everything in out/, and give it these settings. `stet doc DEPLOY BACKUPS` has the rest.
- HOST=0.0.0.0 serves other machines, and PORT is 8080 by default. HOSTS lists the names that people call it by, separated by commas, such as notes.example.com or a router's nas.lan or nas.fritz.box. The server refuses any other, apart from an address or a local name such as localhost.
- STET_BEHIND_PROXY=https says that a proxy in front of it handles TLS. With no proxy, as on a local network, set it to `none`. Passwords and cookies then travel unencrypted.
- DATA is the folder that it saves in, which has to be on a disk that lasts. After the first start, set DATA_THERE=1, so that it won't start empty if that disk is missing. Back it up with `out/backup --from FOLDER --to NEW_FOLDER`, and never with cp.
- ADMIN_EMAIL and ADMIN_PASSWORD add an admin. Use an address that's yours, since its mail can reset the password. If no admin can sign in, a new address adds another. Any admin can demote or disable the others.
- SMTP is the mail relay's HOST:PORT, and SMTP_LOGIN is user:password@HOST if it needs a login. MAIL_FROM is the sender's address, and SITE_URL is where a mail's links lead. Nobody can be invited without these.
