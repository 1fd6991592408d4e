# Reviews

The three bugs below have since been fixed, and so have the late "They agreed" and the narrow Requests screen. The owner has decided that the other cases stay as the app works now.

## 9 January 2027, at d50079f
I found two bugs. Neither is in the counting of loads, in held room or in offers.

### Bugs
**1. Slip calls the campaign off, if Days holds only a space.**
- Input: enter the campaign Survey on 8, 9, 10 and 12 March (`team.enter_survey()`). On its screen press Slip, type one space in Days, press Preview, and then "Slip 4 pieces". A no-break space gets the same preview.
- Right answer: Days is refused, as it is when it's empty or 0, and as a space in Noise points is. NOTES.md says that a slip moves pieces by 1 to 60 days, so Slip should never cancel work.
- What it did: it canceled all four pieces and said "4 pieces changed." The history says "bo called off the campaign". The preview's sentence does say "would be canceled", but under the title "Slip Survey" and above a button that says "Slip 4 pieces". The vessel's noise then counts on no day, so its room can be promised to others. Each piece has to be reinstated singly, and a campaign can have 180 or more. I saw this in Chromium on the built server, and in a scene.

**2. Invisible characters let a liaison appear in the history as the coordinator.**
- Input: Cora is the coordinator. Bo records an agreement. On his account screen he then changes his name to `\u{202e}aroC\u{202c}`, which is "aroC" between two invisible marks that reverse it.
- Right answer: the name is refused, as "cora " is, or it isn't drawn as Cora's. NOTES.md says that nobody writes in the history under someone else's name (rule 11), that nobody gets another member's name (rule 13), and that invisible characters don't make a name different.
- What it did: it saved the name. In Chromium, Bo's line reads "**Cora** recorded agreement to move…", and the name looks just as it does on her own lines. `Cora\u{2800}`, which ends in a blank, is accepted too, and so is an area `Dogger Bank\u{2800}` beside Dogger Bank. It takes a member who means to do it.

### For the owner to decide
I tried each of these. They follow NOTES.md, README.md or a comment in the code, but could hurt someone.
1. **A late "They agreed" can clear a day that's still to come.** Work on 3 March was asked to move to 1 March. On 2 March I recorded agreement, and the work went to yesterday. 3 March, at 110 of 100, then left the unresolved days. The request's card has a flag, but the form doesn't say that the day has passed. Should it ask whether the work was really done?
2. **Lowering an allowance takes held room with no warning.** I lowered one from 100 to 50 while a request held 70. It saved at once, and the request only got its flag afterward. Plans and offers warn first.
3. **A campaign can be asked for the day that it has just refused.** Survey works on two overloaded days in a row, and the day after is free. The operator refused that day for the first piece, and the call list still said to ask for it for the second. It's the same vessel.
4. **A refusal that's recorded by mistake is permanent.** If that was the work's only other day, its day says "No move helps", even after an edit. An edit can still move the work, but no request can hold the room.
5. **An offer that's recorded after its day can't be recorded at all,** and an edit can't put the work there either. The work stays on a day on which it wasn't done.
6. **An offer of a day that the work's campaign occupies is refused,** though the ticket calls the day the operator's own choice. This is the open question in NOTES.md.
7. **A removed admin's promotion of an invitation stands.** Cora invited Hal as a liaison, Dee made that invitation an admin's, and Dee was disabled. Hal then joined as an admin.
8. **Letters that look alike make a different name.** `C\u{43e}ra`, with a Cyrillic o, is accepted and looks just like Cora. So mending bug 2 won't by itself stop one member from passing for another.
9. **One crowded day stops the whole call list.** With 5,000 pieces on one day, each with 60 days of reach, both that day's screen and the call list get a 507. With 4,000 both work. A real team is unlikely to get there.

### What else I tried, and found nothing wrong with
- **Forms, in Chromium:** blank, half-typed and oddly written numbers and dates; changing an answer back and forth; Enter, Escape, double clicks and a reload; an edit that's open during a request and an offer; a request that's made again under an open warning; changing a campaign's dates after leaving days out; and nine screens at a phone's width.
- **Several callers and restarts:** four liaisons made about 25,000 random requests, answers, offers, edits and slips at once, with repeats, while I killed the server three times. Every load then matched the work, no campaign had two pieces on a day, and each of 1,179 acknowledged requests and answers was in the history once. A slip that was pressed while the server was down was saved once.
- **Access:** a stranger on every export, a disabled admin, inviting an address that's in use, a disabled invitee whose sender is removed, and ADMIN_EMAIL set to a member's address.
- **Time and size:** tabs left open over midnight, both ends of the calendar, and 300 campaigns of 180 days. With those 54,000 pieces, the slowest reply took 1.4 s.

I didn't try backups, a damaged data folder, a real mail relay, or any browser but Chromium.

## 9 January 2027, second review, at 075259a
The code is as it was for the review above, so its two bugs stand. I looked where it didn't, and found one more, which is small and loses no data.

### Bugs
**1. Searching for a day, as the table writes it, finds nothing.**
- Input: enter Blasting on 9 March 2027. The Work screen gives its day as "Tue 9 Mar 2027". Type or paste that into Search.
- Right answer: Blasting's row, since those are its very words, and "9 Mar 2027" finds it.
- What it did: it said "No results", as it does for "Tue 9 Mar" and "Tue". So a liaison who copies a day from the call list, to see what's planned on it, is shown nothing. A campaign's screen does the same. On the Requests screen, "Offered Thu 11 Mar 2027" is found by its day, but neither day of "Tue 9 Mar 2027 → Wed 10 Mar 2027" is. I saw this in Chromium on the built server.

### For the owner to decide
I tried each of these. None breaks a written rule, but each could hurt someone.
1. **Following the call list can strand a day that could have been settled.** 9 and 11 March each have 70 fixed points of 100. Trenching (60, a day either way) is on the 9th, and Drilling (60, a day earlier) is on the 11th. The list asks for both to go to the 10th. Once Trenching is asked, the 11th says "No move helps", though asking Trenching for the 8th would have covered both. Campaigns make such clashes usual: with 120 long ones, I tried each of the list's 330 moves in turn, and 307 were refused because an earlier one had taken that campaign's free day.
2. **A slip can move work that's already done, and can't then be undone.** On 11 March I slipped Survey (8, 9, 10 and 12 March) 7 days later, starting from 1 March. The preview didn't say that three of the pieces had passed. 8 March went from "Passed while overloaded" to within its allowance, and slipping back was refused. An edit can't put work on those days either.
3. **A slip's preview can promise no overload, and the slip then cause one.** While a preview said "none would become overloaded", another liaison entered 90 points on one of the new days. The preview didn't change, and the slip saved with no warning, leaving 130 of 100.
4. **The same work can be entered twice with no warning.** I used "Repeat on another day" twice on one piece, which gave two with the same title, operator, area and day. Their 120 of 100 put the operator on the call list, to move work that doesn't exist.
5. **An invitation that can't arrive looks like any other.** When the relay refused the address, the form was accepted and Team said "invited". Only the server's log said otherwise. An expired invitation is listed in the same way. Sending a coordinator's invitation again makes it a liaison's, unless the role is chosen again.
6. **A data file that's cut short starts with the later work missing.** I cut the journal in half, as an unfinished copy might. The server started with 94 of 200 pieces, even with DATA_THERE=1, and only its log said so. That's how Stet's store starts after a crash.
7. **An invitation from a release that didn't record senders outlives its sender.** After the upgrade I disabled the coordinator who had sent one, and its link still worked. It matters only for the week after that upgrade.
8. **The Requests screen is hard to read in a window 1,024 pixels wide.** With "Skua Geophysics" and "Southern Bight", the title and note get 48 pixels, which breaks "Seismic" in two, and the answer is out of sight until the table is scrolled. Long names do the same at 1,280.

### What else I tried, and found nothing wrong with
- **Mail, through a relay on this machine:** a refused and a deferred address among good ones, unusual addresses, the relay down across a kill, an invitation deleted before it was sent, missing settings, and a stranger asking to reset an invitee's password.
- **Data:** upgrading from 9e6a570 with a request waiting and a tab open, going back and forward again, two servers on one folder, a file that can't grow, a missing folder, and a journal that's empty, missing or has a byte changed.
- **Accounts:** two admins demoting each other at once, 30 times; a restart after the first admin is disabled; ADMIN_EMAIL set to an invitee's address; and double clicks on Team.
- **The page, in Chromium:** a slip whose reply is lost before a 40-second outage or a reload; Cancel, Escape and typing during a slow call; a session that ends under a filled-in offer; two edits of one plan; ten windows at once; British, Dutch, German and Norwegian settings; and the mail and phone links. With 13,885 pieces and 2,757 unresolved days, the overview, the call list, Work and Requests each opened in under a second.

I couldn't try backups, since `stet deploy` needs tools that this copy of Stet lacks. Nor did I try a relay with TLS or a login, or any browser but Chromium.
