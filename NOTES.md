# Notes

## Open questions
None.

## Rules that always hold
A *check* is one recruiter's look at one candidate. The same person may be the recruiter of one check, the candidate of another and a referee in a third.

### Who sees what
- The recruiter sees all of their own checks, for as long as they're a recruiter.
- The candidate sees their own work history, who was asked about it, and which of them have answered.
- The candidate isn't told that a referee declined. That's an opinion too, so they see "Not answered", and reminding that referee seems to go just as it would for a silent one, but sends nothing.
- The candidate never sees a rating, a comment or a referee's dates, even if they're a recruiter or an admin.
- Only the candidate and their recruiter see suggestions, holds and asking for names.
- A referee sees who is asking, about whom and which position, and their own reference. They see no other reference.
- Nobody else sees anything of a check, or can tell that it exists. That includes admins, though they do see who has an account.
- Trying to join tells a stranger nothing about who was asked. Without the right code, the answers are the same either way.

### Who does what
- Apart from an admin who is added by the server's settings, nobody gets an account without being asked or invited.
- An account has the address that it signs in with, which never changes.
- Only an admin sees the list of accounts, gives roles and disables people.
- Only a recruiter opens a check, and never on themselves. Admins are recruiters too.
- A check's recruiter and its candidate never change. Recruiters don't share checks or hand them over, since whoever could reassign one could read their own references.
- Only its recruiter closes, reopens or deletes a check, or sends a history back for corrections.
- Only the candidate writes and sends their work history. Once they've sent it, it's fixed unless it's sent back.
- A position that a referee was asked about stays, with its employer and its title, unless its requests are all withdrawn.
- Only the recruiter asks referees. Neither the candidate nor the recruiter can be one.
- Nobody has two requests about the same position.
- Only a check's own candidate sends the candidate's reminder to a referee, never against a hold, and never twice in 72 hours for one request. It changes nothing else about the request.
- Nobody who has given a reference or declined is emailed a reminder of it.
- Only the referee writes their reference, or declines to.
- A reference is saved with the answers that its referee chose, and answering one question never changes another.
- Nobody can drop a reference that they don't like. It goes only when its whole check is deleted.
- Nothing in a closed check changes. Only a closed check can be deleted, and none of its rows are left.

### Corrections
A *correction* is all that differs between one sending of a history and the next.
- Nothing that a candidate has sent can disappear from their recruiter's report, until the check is deleted.
- Only the check's recruiter sees corrections. Nobody can edit or remove one, and they're deleted with their check.
- No referee, and no email, is given the candidate's dates, old or new.

### Suggestions, names and holds
A position is *on hold* while the candidate has ticked it, or another in the check with the same employer.
- Only the candidate suggests people, removes a suggestion, ticks, unticks or answers "I have nobody else". Only the recruiter asks for names.
- None of that is part of the history, or a correction. It stays when its position is edited, and goes with its position or its check.
- Being suggested gives a person nothing: no email, no account and no sight of the check.
- Neither the candidate nor the recruiter can be suggested, and nobody twice for a position. A suggestion stays while its address has a request about its position.
- A request is marked as suggested if, when it was made, its address was suggested anywhere in the check or had a request there that's marked so. Otherwise it's independent. The mark never changes, and a request from before there were marks has none.
- Nobody is newly marked "Independent" while the same report marks them as suggested.
- Nobody is asked or reminded about a position on hold, and nobody suggested for one is asked or reminded about any position in the check.
- That goes for every spelling that counts as the same employer, and for ticks that were saved earlier.
- Only the candidate can lift a hold, and a hold changes no figure.
- Asking for names gives the candidate no reason, and no months.

### Names as they're shown
- Nothing typed in a name, an employer or a title reverses the words or dates around it, on a screen or in an email. A Hebrew or Arabic one reads from right to left. README.md's limits give the one message of Stet's that's only partly guarded.

### Months
- No dates end before they start, or lie in the future.
- A month is covered only if it's inside both the position and the dates that one of its referees stated.
- A month counts once, however many referees or positions share it.
- Every month of a position is either covered or shown as a gap.

## Other rules that a user would notice
- Dates include both their first and their last month. Someone who is still in a position gives this month as its last.
- Dates begin in 1950 or later. A month can be given as soon as it has begun anywhere on Earth.
- Positions may overlap. In the totals, a month is covered if it's covered in any of them, and each position still shows its own gaps.
- Months between positions are shown, but aren't counted as worked or as gaps.
- A referee speaks for one position, and the same person can be asked about several. Until they are, a boss who saw the candidate through a promotion covers only one of the two, and their dates "don't fit".
- Referees disagree sharply if they share a month of the same position, and their ratings are two or more points apart on the scale of five.
- A month in which referees disagree is still covered.
- Percentages are rounded down, so 100% means every month.
- A referee's dates are accepted even if they're outside the position. The recruiter is alerted if three or more months are.
- The recruiter sees each position as soon as it's saved. While a history can be edited, the candidate's screen says so, and while it's sent back, that they'll also see what was changed.
- The report lists every correction, oldest first. Each gives the employer, title and dates of the positions that were added, removed or changed, both before and after for a change.
- While a history is sent back, the report also lists how it differs from the last one sent, as "Not yet sent". That stays if the check is closed.
- Whenever anything is listed, the top of the report and the list of checks say that the history was changed. Covered months, gaps, disagreements and dates that don't fit go by the present history alone.
- Edits before the first sending aren't listed, nor is one that's undone before sending, nor a history that's sent again unchanged.
- Removing a position is undone by entering the same details again. Otherwise a position is followed through its edits, as its references are, so two that swap their dates have both changed.
- In a check from before corrections were kept, a history that was sent then is its first sending. If it wasn't, or had been sent back, the next sending is its first.
- Referees can be asked only while the history is sent, though those already asked can reply while it's sent back. A request can be withdrawn until it has a reply. It can then be made again, which sends a new link.
- A referee can revise their reference until the check is closed, and can give one after declining. They can't decline after giving one.
- An unsent reference or revision is kept on the referee's device, and comes back whole when they next open that request. If the check has been closed or the request withdrawn, it's shown for them to copy.
- It's erased when they send it, decline, press Cancel or Discard, or sign out. It also goes if someone else signs in there, and may once their session has expired.
- The candidate can suggest, remove, tick, untick and answer whenever the check is open. They can't suggest an address that has a request about that position.
- Asking a suggested person follows all the rules for asking, and is refused if the suggestion has since been removed. A request that's withdrawn and made again is marked afresh.
- The months covered "independently" count only the references whose requests are marked independent. "By a boss" goes by what the referee says, and not by the suggestion.
- While the history is sent, the recruiter can ask for names once in 24 hours for each position, even one that's on hold or has 10 suggestions. An answer doesn't shorten the wait.
- A position waits for names, and its check is "To do", until the candidate adds a suggestion or answers "I have nobody else". Removing that suggestion doesn't make it wait again.
- "I have nobody else" can only be said of a position that's waiting. Both screens show it until the position gets another suggestion, or names are asked for again.
- For a hold, two names are the same employer if they differ only in case, with i, I, ı and İ as one letter; in how an accent was typed; in spaces at either end, or the kind or number between two words; in a straight or a curly apostrophe (' ’ ‘ ʼ); or in invisible characters.
- Names keep their spelling, and a respelling is a correction. A hold follows the present names, so renaming a position can start or end one.
- The refusal for a hold spells the employer as the position on hold does. The report has no buttons for asking referees about such a position. "Remind" stays on both screens, and gives the refusal.
- Someone who was typed in for a position on hold, and isn't suggested for it now, can still be asked and reminded about the other positions, however their requests are marked.
- Requests made before a hold can be answered or withdrawn. If the email of a request or a reminder is still waiting to go, a hold drops it, and so does closing the check. Lifting the hold or reopening doesn't send it.
- While the history is sent, a new suggestion, "I have nobody else" or an unticking emails the recruiter, unless that check caused such an email in the last ten minutes. A skipped one isn't sent later, and doesn't restart the ten minutes.
- People are matched to checks by their confirmed email address, ignoring case, so they can be asked before they have an account.
- An address can create an account only while it's the candidate of an open check, or has a request in one. That's judged when it brings the right code. Any other is then told that nobody has asked it, and the form lets them try another address.
- An existing account can sign in and reset its password, even with nothing asked of it.
- A history has up to 30 positions, and a position up to 10 referees and 10 suggestions.
- An account can save 2,000 changes from the page in 24 hours, and one network address can create 60 accounts an hour.
- The recruiter can remind someone of a history or a reference once in 24 hours, and a reminder counts even if its email is dropped. The candidate's reminders are counted apart.
- The candidate can remind a referee whenever the check is open, even while the history is sent back. The referee gets the same email as from the recruiter's reminder, and nobody else gets one. The candidate adds no words, and isn't shown the address.
- The candidate's list gives the time of their latest reminder until that referee gives a reference, and the report until they give one or decline. Both keep it in a closed check. A request that's made again has none, and nor has one from before candidates could remind.
- A candidate's reminder counts toward the 72 hours even if its email is dropped, as it is if a hold begins first or the recruiter has left. One that's refused doesn't count.
- The recruiter is emailed when a history or a reply arrives, but not when a reply is revised.
- No email goes to a recruiter who has been disabled or demoted, or in their name.
- No email has a rating, a comment or anyone's dates.
- Escape or Cancel closes a dialog and discards what was typed in it. A click outside a form's dialog does nothing.
