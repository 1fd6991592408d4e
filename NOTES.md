# Notes

## Open questions
- U+2800 is to count as a space, and adding it is never to free a name that's taken. In the middle of a word it can't do both. It counts as a space there too, so "Co", U+2800, "ra" is "Co ra", and is free beside Cora. Should that be refused?

## Rules that must always hold
Who may do what:
1. Only people who were invited get in. A visitor, or someone who has been disabled, sees nothing and changes nothing.
2. Everyone on the team sees all of the areas, operators, campaigns, work and requests.
3. A liaison keeps the contact list, enters work and campaigns, records requests, and records the follow-ups and the answer to anyone's request.
4. A coordinator does all of that too. Only a coordinator sets the sea areas and their allowances, and invites liaisons. An admin is a coordinator who also gives out roles.
5. Only the person who recorded a request, or a coordinator, can withdraw it.

Noise and requests:

6. A day's load is the points of the work that's planned on it, plus those of the work that has been asked to move to it. So a requested move counts on both days until it's answered.
7. A request never takes its new day over the allowance. So two liaisons can't promise the same room.
8. Only agreement frees the old day, and an offer of another day counts as agreement to move there. While a request is waiting, its work can't be edited, slipped, canceled or asked to go anywhere else. An outcome changes nothing else about the work, except that "can't move at all" fixes it on its day.
9. A move that the operator refused is never suggested or requested again. An offer of another day refuses the one that was asked for.
10. A move is suggested, and can be requested, exactly when its day is overloaded, the new day is within the work's reach and has room, neither day has passed, the work isn't canceled or waiting for an answer, the operator hasn't refused that move, and the work's campaign doesn't occupy the new day.
11. A piece of work's history is only ever added to, each line says what really happened and when, and nobody writes in it under someone else's name.
12. An area or an operator that has work can't be removed.
13. Nobody gets a name that another member has, even one who has been disabled.
14. A day never says "Waiting for answers" on the strength of a request whose new day has passed.
15. No plan or offer takes room that a request holds, from today on, unless its author confirmed a warning that named that request.
16. An invitation never outlives its sender's removal or demotion.

Campaigns:

17. Two pieces of one campaign never count on the same day, whether planned or asked for, and in whatever areas.
18. Entering, slipping or calling off a campaign changes every piece that it should and no other, or changes nothing.
19. A campaign's pieces always have its operator.
20. Work in no campaign is never held back by one, apart from the room that its pieces take.

Offers:

21. Once an offer is saved, the work counts on the offered day and on no other.
22. An offer changes only its own piece of work, and is saved whole or not at all.

Slips, late answers and names:

23. Slip never cancels work, whatever is typed in its form.
24. No agreement puts work on a day that has passed, unless its author confirmed that the work was done then.
25. No new name of a member, an area, an operator or a campaign holds a mark that sets the direction of text (U+202A to U+202E, or U+2066 to U+2069). Adding the blank U+2800 never frees a name that's taken, any more than adding a space does.

## Other rules
- A day is overloaded when its load is over the allowance. Exactly at the allowance is fine.
- Days are in UTC, so that the team agrees on "today" on both sides of the sea.
- The best move leaves the day least overloaded. Ties go to a move that isn't to today, then the shortest, then the one with the fewest points, then the later day, and then the work that was entered first.
- A day whose waiting requests would settle it gets no further move on the call list. Its own screen still offers them, as a fallback.
- Once a request's new day has passed, it's no longer expected to relieve its old day. That goes for the day's standing, what each other move would leave over, the order of moves and the call list. Today hasn't passed. The bars and the overview still show its points as asked to move.
- A move is due on the earlier of its two days. The call list orders the operators by their soonest move, suggested or waiting, and by name if they tie. Within a call, the moves to ask go by when they're due, then by their old day, and then by their area's name.
- Each move on the call list is the best for its own day, so two may want the same room, or the same day for one campaign. Recording one takes the other away, even if that day has no other.
- Work can move a number of days earlier and a number later, up to 60 together. An agreed move doesn't stretch that: the first and last possible days stay the same.
- Work can't be put on a day that has passed, but past work can be corrected. It's canceled and never deleted, and can be reinstated.
- A plan can overload any day. There's a warning first exactly when entering, editing or reinstating work, recording an offer, or entering or slipping a campaign, would raise a day's load and leave it overloaded, the day hasn't passed, and a waiting request holds room on it. It gives the load that would result, and each such request's work, operator and asker. Nothing is saved until it's confirmed, and going back keeps what was typed.
- That's judged at the moment of saving. A confirmation covers only the requests that were shown, so there's a new warning if another has come, or one was withdrawn and made again. There's none if only the load has changed.
- A request can be withdrawn. That gives up the new day, and never frees the old one.
- A request doesn't expire, and its answer is accepted however late it comes, even if the new day has since become overloaded.
- Once the new day has passed, choosing "They agreed" says so, and it's only saved with a tick that the work was done on that day. Otherwise the request goes on waiting, and the form keeps what was typed. That goes by the day of saving, and today hasn't passed. The history gives it as any other agreement. The other answers and withdrawing need no tick.
- "They offered another day" is an answer, which ends the request. The work goes to that day at once, and keeps its first and last possible days. The day has to be within its reach, and can't have passed, be the one that it's on or be the one that was asked for. Otherwise the form says why, and keeps what was typed.
- An offered day may be one that was refused, and may become overloaded. But an offer that takes held room has to be confirmed, and one for a day that its campaign occupies is refused. Once it's chosen, the form shows the load that it would have, with the work counted once. Offering a day doesn't lift its refusal, so if the work leaves it again, it isn't asked back.
- An offer gets one line of history, with all three days. The Requests screen keeps the move as it was asked, and gives the offered day in the answer. Its filter has one choice for them all, "Offered another day".
- A refusal covers that work on that day, whoever has the work and in whatever area. Other days may still be suggested, unless the liaison records that it can't move at all, and an edit may still put it on that day. The day's screen names the operator who refused, as the Requests screen does.
- An answer can't be changed. If it was wrong, or the operator changes their mind, edit the plan.
- A waiting request is flagged if one of its days has passed, its old day is no longer overloaded, or its new day has become so. It's also flagged after two days with no follow-up, or after one if its earlier day is today or tomorrow.
- An area has one allowance for all days, so changing it also changes how past days are shown. An allowance of 0 closes the area.
- Two areas can't have the same name, and nor can two operators. For them and for members, case, extra spaces and invisible characters don't make a name different. The blank U+2800 counts as a space, so it's no name by itself.
- A name that's already saved stays until it's renamed, even if it has a direction mark, is blank or is alike to another, and it stops no other change. Titles of work, contacts and notes aren't checked for marks.
- People choose their own names, and the history shows their present one. It may be close to another member's, such as "Cora V".
- Disabling someone, or lowering their role, deletes each of their invitations that hasn't been accepted, and restoring them doesn't bring it back. An invitation belongs to whoever last sent it, even if someone else has changed its role since. One from a release that didn't record senders is left to run out.
- An admin who is added by the settings is called "Admin", or "Admin 2" and so on if that's taken.
- The Requests screen goes back to work of 90 days ago. Older requests are in their work's history. It names the operator and the area that the work had when it was asked, or says "(removed)" if they've gone since.
- A table's search finds each row that has all of its words, anywhere in the row and even as part of a longer word. So a day as the table writes it finds every row that shows it, and may find others, as "Tue 2 Mar 2027" finds Tue 9 Mar 2027 by the 2 in its year. Days sort by date.
- With ordinary names, the Requests screen keeps words whole and shows the answer without scrolling sideways. In a window under about 1,080 pixels wide, each request is a card. The other tables wrap their names to fit a window of 1,024.
- Cancel and Escape close a form and discard what was typed in it. A click outside it does nothing.
- The app never contacts an operator. "Draft email" opens the liaison's own mail program.

## Other rules for campaigns
- A campaign is one vessel's work. It's entered on one form, whose first and last days span at most 180 days, counting both. Days can be left out, but one must remain, and none that remains may have passed. Each becomes an ordinary piece of work, titled with the campaign's name. Requests move single pieces, which may overtake each other.
- An operator's campaigns have different names, compared as areas' are. Renaming one leaves its pieces' titles alone, and their history shows its present name.
- Entering or editing a piece can put it in one of its operator's campaigns, or in none, and its history says so. Pieces may differ in area, points and reach. Changing a piece's operator doesn't take it out of its campaign, so that edit is refused until it does that too.
- A campaign occupies each day on which one of its pieces counts. Entering, editing or reinstating another there, or recording that it was offered for another, is refused, naming the campaign and the day, and can't be confirmed away. A canceled piece counts on no day, so it can be edited wherever it is.
- A day's screen gives one reason for each day that isn't offered: a refusal, or else the campaign, or else lack of room. The last two are only given on an overloaded day.
- A campaign's screen lists all of its pieces by day, even those that have passed or been canceled, with each day's standing.
- A slip moves every uncanceled piece that's planned on or after its starting day, by 1 to 60 days either way. Each keeps its days earlier and later, and may overload its day. Refusals keep their dates, and don't stop a slip. Calling off cancels those pieces, which can be reinstated singly. For either, the starting day may have passed, and each piece gets one line in its history.
- Slip refuses Days unless it's a whole number from 1 to 60. The form says why, keeps what was typed and shows no preview.
- A slip or a call-off is refused if it would change nothing, or would change a piece that's waiting for an answer. A slip is also refused if it would put a piece on a day that has passed, or on one that's occupied by a piece that isn't moving.
- Either first shows how many pieces would change, and both loads of each day whose load would change and that's overloaded before or after. If any of those pieces has since come, gone or had a line added to its history, nothing is saved, and it's shown afresh. A change to other work doesn't stop it.
- Entering or slipping gets one warning about held room, for all of its days. That compares each day's load before and after the whole change, so a day that loses one piece and gains an equal one needs none.
- A campaign stays when its last piece leaves it. It only goes when its operator is removed, and a history that named it then says "(removed)".
