# Notes

## Rules that always hold
A *check* is one recruiter's look at one candidate. The same person may be the recruiter of one check, the candidate of another and a referee in a third.

### Who sees what
- The recruiter sees all of their own checks, for as long as they're a recruiter.
- The candidate sees their history, who was asked about it and who has answered. They never see a rating, a comment or a referee's dates, whatever their role. A decline looks to them like silence, even when they remind that referee.
- A referee sees who is asking, about whom and which position, and their own reference. They never see another reference, or the candidate's dates, old or new.
- Only the candidate and their recruiter see suggestions, holds and asking for names, and only the recruiter sees corrections.
- Nobody else sees anything of a check, or can tell that it exists, not even an admin or someone who tries to join without the right code.
- No email has a rating, a comment or anyone's dates, and asking for names gives no reason.
- Nothing typed in a name, an employer or a title reverses the words around it, on a screen or in an email, apart from the one message in README.md's limits. A Hebrew or Arabic one reads from right to left.

### Accounts and checks
- Nobody gets an account without being asked or invited, apart from an admin whom the server's settings add. An account has the address that it signs in with, which never changes.
- Only an admin sees the list of accounts, gives roles and disables people.
- Only a recruiter opens a check, and never on themselves. Its recruiter and candidate never change, since whoever could reassign one could read their own references.
- Only its recruiter closes, reopens or deletes a check, or sends its history back.
- Nothing in a closed check changes. Only a closed one can be deleted, and none of its rows are left.

### Histories
- Only the candidate writes and sends their history, which is then fixed unless it's sent back.
- A position that has a request stays, with its employer and its title.
- A *correction* is all that differs between one sending and the next. Nobody can edit or remove one, so nothing that was sent disappears from the report until the check is deleted.

### Requests and replies
- Only the recruiter asks referees, and nobody twice about a position. Neither the candidate nor the recruiter can be one.
- Only the referee writes their reference or declines. It's saved with the answers that they chose, and answering one question never changes another.
- A reference goes only when its whole check is deleted.
- Only the candidate sends the candidate's reminder, and never twice in 72 hours for one request. It changes nothing else about the request.
- Nobody who has given a reference or declined is emailed a reminder.

### Suggestions, marks and holds
- Only the candidate suggests people, removes a suggestion, ticks, unticks or answers "I have nobody else", and only the recruiter asks for names. None of that is part of the history. It stays when its position is edited, and goes with its position.
- Being suggested gives a person no email, no account and no sight of the check. Neither the candidate nor the recruiter can be suggested, and nobody twice for a position. A suggestion stays while its address has a request about its position.
- A request is *marked* as suggested if, when it's made, its address is suggested anywhere in the check or has a request there that's marked so. Otherwise it's independent, so nobody is newly "Independent" in a report that marks them as suggested. A mark never changes, and a request from before there were marks has none.
- A position is *on hold* while the candidate has ticked it, or another in the check whose employer now has the same name. Neither the recruiter nor the candidate can then ask or remind anyone about it, or anyone who is suggested for it about any position. A hold changes no figure.

### Months
- No dates end before they start, or lie in the future.
- A month of a position is covered if it's inside the dates that one of its referees stated, and is otherwise shown as a gap. It counts once, however many referees or positions share it.

## Other rules that a user would notice

### Dates and figures
- Dates include their first and last months, and begin in 1950 or later. A month can be given once it has begun anywhere on Earth, and someone who is still in a position gives this month as its last.
- Positions may overlap. In the totals, a month is covered if it's covered in any of them, and each still shows its own gaps. Months between positions are shown, but aren't counted as worked or as gaps.
- A request is about one position, and the same person can be asked about several. Their dates are accepted even if they're outside it, and "don't fit" if three or more months are.
- Referees disagree sharply if they share a month of the same position, and their ratings are two or more apart on the scale of five. That month is still covered.
- "By a boss" goes by what the referee says, and "independently" counts only the requests that are marked so. Percentages are rounded down.
- The figures and findings go by the present history alone.

### Histories and corrections
- A history has up to 30 positions. The recruiter sees each as soon as it's saved. While it can be edited, the candidate's screen says so, and once it's sent back, that the changes will be seen too.
- The report lists each correction, oldest first, with the employer, title and dates of what was added, removed or changed, both before and after. While a history is sent back, its edits so far are listed as "Not yet sent", even if the check is closed. Whenever anything is listed, the top of the report and the list of checks say so.
- Edits before the first sending aren't listed, nor is one that's undone before the next. Entering the same details again undoes a removal. Otherwise a position is followed through its edits, so two that swap their dates have both changed, and since names keep their spelling, a respelling is a change.
- In a check from before corrections were kept, the history that was sent then is the first sending. If it was unsent or sent back, the next one is.

### Requests and replies
- A position has up to 10 referees. They can be asked only while the history is sent, but can still reply if it's sent back or a hold begins.
- A request can be withdrawn until it has a reply, even during a hold. One that's made again starts afresh, with a new link, a new mark and no reminders.
- A referee can revise their reference until the check is closed, and can give one after declining. They can't decline after giving one.
- An unsent reference or revision comes back whole when its request is next opened on that device. If the check has been closed or the request withdrawn, it's shown for copying.
- It's erased when the referee sends it, declines, presses Cancel or Discard, or signs out. It also goes if someone else signs in there, and may once their session has expired.

### Suggestions, names and holds
- The candidate can suggest, remove, tick, untick and answer whenever the check is open. A position has up to 10 suggestions.
- Asking a suggested person follows all the rules for asking, and is refused if the suggestion has since been removed.
- While the history is sent, the recruiter can ask for names once in 24 hours for each position, even one that's on hold, has 10 suggestions or has been answered.
- The position then waits, and its check is "To do", until the candidate adds a suggestion or answers "I have nobody else". Removing that suggestion doesn't make it wait again. Only a waiting position takes that answer, and both screens show it until there's another suggestion or names are asked for again.
- In comparing employers for a hold, i, I, ı and İ are one letter, and ' ’ ‘ ʼ are one apostrophe. Spaces at either end are ignored, as are the kind and number between two words.
- The refusal for a hold spells the employer as the position on hold does. The report has no buttons for asking referees about that position, but "Remind" stays on both screens, and gives the refusal.

### Reminders and emails
- The recruiter can remind someone of a history or a reference once in 24 hours. The candidate's reminders are counted apart, and a refused one doesn't count.
- The candidate can remind a referee even while the history is sent back. They add no words, and aren't shown the address. Their list gives the time of their latest reminder until that referee gives a reference, and the report until any reply, even in a closed check.
- The recruiter is emailed when a history or a reply arrives, but not when a reply is revised.
- While the history is sent, a new suggestion, "I have nobody else" or an unticking also emails the recruiter, at most once in ten minutes for a check. A skipped email isn't sent later, and doesn't restart the ten minutes.
- No email goes to a recruiter who has been disabled or demoted, or in their name.

### Accounts and dialogs
- People are matched to checks by their confirmed address, ignoring case, so they can be asked before they have an account.
- An address can create an account only while it's the candidate of an open check, or has a request in one. That's judged when it brings the right code. Any other is then told that nobody has asked it, and can try another address.
- An existing account can sign in and reset its password, even with nothing asked of it.
- An account can save 2,000 changes from the page in 24 hours, and one network address can create 60 accounts an hour.
- Escape or Cancel closes a dialog and discards what was typed in it. A click outside a form's dialog does nothing.
