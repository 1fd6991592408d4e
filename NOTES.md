# Notes

There are no open questions about the spec.

## Rules that must always hold
The code and README.md refer to these by number.

Who may do what:

1. Only people who were invited get in. A visitor, or someone who has been disabled, sees nothing and changes nothing.
2. Everyone on the team sees all of the areas, operators, campaigns, work and requests.
3. A liaison keeps the contact list, enters work and campaigns, records requests, and records the follow-ups and the answer to anyone's request.
4. A coordinator does all of that too. Only a coordinator sets the sea areas and their allowances, and invites liaisons. An admin is a coordinator who also gives out roles.
5. Only the person who recorded a request, or a coordinator, can withdraw it.

Noise and requests:

6. A day's load is the points of the work that's planned on it, plus those of the work that has been asked to move to it. So a requested move counts on both days until it's answered.
7. A request never takes its new day over the allowance. So two liaisons can't promise the same room.
8. Only agreement frees the old day, and an offer of another day counts as agreement to move there. The work then counts on that day and on no other. While a request is waiting, its work can't be edited, slipped, canceled or asked to go anywhere else. An outcome is saved whole or not at all. It changes no other work, and nothing else about its own, except that "can't move at all" fixes it on its day.
9. A move that the operator refused is never suggested or requested again. An offer of another day refuses the one that was asked for.
10. A move is suggested, and can be requested, exactly when its day is overloaded, the new day is within the work's reach and has room, neither day has passed, the work isn't canceled or waiting for an answer, the operator hasn't refused that move, and the work's campaign doesn't occupy the new day.
11. A piece of work's history is only ever added to, each line says what really happened and when, and nobody writes in it under someone else's name.
12. An area or an operator that has work can't be removed.
13. No member, area or operator is given a name that another has, even a member who has been disabled, and nor are two campaigns of one operator. None is given a name with a mark that sets the direction of text (U+202A to U+202E, or U+2066 to U+2069). Case, extra spaces and invisible characters don't make a name different. The blank U+2800 counts as a space, even in the middle of a word, so it's no name by itself.
14. Once a request's new day has passed, its old day never says "Waiting for answers" on the strength of it. Nor does an agreement put the work on that day, unless its author confirmed that the work was done then.
15. No plan or offer takes room that a request holds, unless its author confirmed a warning that named that request. A change takes that room if it raises the day's load and leaves it overloaded, and the day hasn't passed.
16. An invitation never outlives its sender's removal or demotion.

Campaigns:

17. Two pieces of one campaign never count on the same day, whether planned or asked for, and in whatever areas. That holds back no work outside the campaign.
18. Entering, slipping or calling off a campaign changes every piece that it should and no other, or changes nothing. Slip never cancels work, whatever is typed in its form.
19. A campaign's pieces always have its operator.

## Other rules
Days and work:
- A day is overloaded when its load is over the allowance, so exactly at the allowance is fine. Days are in UTC, and today hasn't passed.
- An area has one allowance for all days, so changing it also changes how past days are shown. An allowance of 0 closes the area.
- Work can move a number of days earlier and a number later, up to 60 together. An agreement or an offer keeps its first and last possible days.
- Work can't be put on a day that has passed, but past work can be corrected. It's canceled and never deleted, and can be reinstated.
- A plan or an offer can overload any day. There's a warning first exactly when rule 15 needs one, as judged at the moment of saving. A change to a campaign is judged as a whole, and gets one warning for all of its days. The warning gives each load that would result, and each request's work, operator and asker, and going back keeps what was typed. There's a new one if another request has come, or one was withdrawn and made again, but not if only the load has changed.

Suggestions and the call list:
- The best move leaves the day least overloaded. Ties go to a move that isn't to today, then the shortest, then the one with the fewest points, then the later day, and then the work that was entered first.
- A day whose waiting requests would settle it gets no further move on the call list. Its own screen still offers them, as a fallback.
- A request whose new day has passed isn't expected to relieve its old day, so it doesn't count toward what another move would leave over, or which is best. The bars and the overview still show its points as asked to move.
- A move is due on the earlier of its two days. The call list orders the operators by their soonest move, suggested or waiting, and by name if they tie. Within a call, the moves to ask go by when they're due, then by their old day, and then by their area's name.
- A day's screen gives one reason for each day that isn't offered: a refusal, or else the campaign, or else lack of room. The last two are only given on an overloaded day.

Requests and answers:
- A request doesn't expire, and its answer is accepted however late it comes, even if the new day has since become overloaded. Withdrawing it gives up the new day.
- A waiting request is flagged if one of its days has passed, its old day is no longer overloaded, or its new day has become so. It's also flagged after two days with no follow-up, or after one if its earlier day is today or tomorrow.
- Once the new day has passed, choosing "They agreed" says so, and asks for a tick that the work was done. That goes by the day of saving. Without the tick, the request goes on waiting, and the form keeps what was typed. The history gives it as any other agreement, and no other outcome needs the tick.
- An offer ends the request, and moves the work at once. Its day has to be within the work's reach, and can't be either of the request's two. Otherwise the form says why, and keeps what was typed. The form shows the load that the day would have, with the work counted once. The history gives all three days in one line. A day that was refused can be offered, but that doesn't lift its refusal.
- A refusal covers that work on that day, whoever has the work and in whatever area. Other days may still be suggested, unless it can't move at all, and an edit may still put it on that day. The day's screen names the operator who refused.
- An answer can't be changed. If it was wrong, or the operator changes their mind, edit the plan.

Campaigns:
- A campaign is entered on one form, whose first and last days span at most 180 days, counting both. Days can be left out, but one must remain, and none that remains may have passed. Each becomes an ordinary piece of work, titled with the campaign's name. Requests move single pieces, which may overtake each other.
- Renaming a campaign leaves its pieces' titles alone, and their history shows its present name.
- Entering or editing a piece can put it in one of its operator's campaigns, or in none, and its history says so. Pieces may differ in area, points and reach. An edit that changes a piece's operator is refused unless it also takes the piece out of that campaign.
- A campaign occupies each day on which one of its pieces counts. Entering, editing or reinstating another there, or recording that it was offered for another, is refused, naming the campaign and the day, and can't be confirmed away. A canceled piece counts on no day, so it can be edited wherever it is.
- A campaign's screen lists all of its pieces by day, even those that have passed or been canceled, with each day's standing.
- A slip moves every uncanceled piece that's planned on or after its starting day, by a whole number of days from 1 to 60, either way. For anything else in Days, the form says why, keeps what was typed and shows no preview. Each piece keeps its days earlier and later. Refusals keep their dates, and don't stop a slip. Calling off cancels those pieces, which can be reinstated singly. For either, the starting day may have passed, and each piece gets one line in its history.
- A slip or a call-off is refused if it would change nothing, or would change a piece that's waiting for an answer. A slip is also refused if it would put a piece on a day that has passed, or on one that's occupied by a piece that isn't moving.
- Either first shows how many pieces would change, and both loads of each day whose load would change and that's overloaded before or after. If any of those pieces has since come, gone or had a line added to its history, nothing is saved, and it's shown afresh.
- A campaign stays when its last piece leaves it. It only goes when its operator is removed, and a history that named it then says "(removed)".

Names and people:
- Rule 13 is only for new names. One that's already saved stays until it's renamed, whatever it is, and stops no other change. Titles of work, contacts and notes aren't checked for marks.
- People choose their own names, and the history shows their present one. It may be close to another member's, such as "Cora V". An admin who is added by the settings is called "Admin", or "Admin 2" and so on if that's taken.
- Disabling someone, or lowering their role, deletes each of their invitations that hasn't been accepted, and restoring them doesn't bring it back. An invitation belongs to whoever last sent it. One from a release that didn't record senders is left to run out.

Screens:
- The Requests screen goes back to work of 90 days ago. Older requests are in their work's history. It names the operator and the area that the work had when it was asked, or says "(removed)" if they've gone since. For an offer, it keeps the move as it was asked and gives the offered day in the answer, and its filter has one choice for them all.
- A table's search finds each row that has all of its words, anywhere in the row and even as part of a longer word. So a day as the table writes it finds every row that shows it. Days sort by date.
- With ordinary names, the Requests screen keeps words whole and shows the answer without scrolling sideways. In a window under about 1,080 pixels wide, each request is a card. The other tables wrap their names to fit a window of 1,024.
- Cancel and Escape close a form and discard what was typed in it. A click outside it does nothing.
- "Draft email" opens the liaison's own mail program.
