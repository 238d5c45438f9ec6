# Reviews
The four bugs below have been fixed, as have items 1 and 2 of the review at 34e2cb1. The owner has left the other points as they are, and README.md gives them as limits.

## 2027-01-08, at 6b7cebf
This looked where the review below didn't. Three bugs were found, all in the page, and the last two are small. No wrong figure, panic or leak was found. The code hasn't changed since that review, so its bug is still open.

### Bug 1: an arrow key in one of a referee's questions changes their answer to the other
- **Input.** In Chromium, Bo fills in his reference by keyboard. He chooses "Colleague", tabs to the ratings, presses Right up to "5 Outstanding" and once more, and sends it. Another time, he revises a reference that gives 5, clicks "Colleague", and presses Down and Enter.
- **Right answer.** The arrows stay within the question, as they do in the candidate's "Suggest someone" form. Moving among the ratings never changes "boss or colleague", nor the other way round.
- **What it did.** The arrows run through all seven choices as one ring, and tick each one that they reach. The first reference was saved as "Boss, 5", and the report counted 24 months "by a boss". In the second, the 5 was saved as "1 Poor". The only sign is the moved tick and focus, and the recruiter isn't emailed about a revision.

### Bug 2: a reference that's ready to send doesn't come back after a reload
- **Input.** Bo enters Jan 2018 to Dec 2019, "Boss", 5 and a comment. Before sending, he reloads. Or he opens "Asked of you" and goes Back, or closes the tab and opens his link again.
- **Right answer.** The form comes back whole, since nothing has changed (`stet doc WEB.typing`). After a reload it does, if he has chosen only a rating, or has answered neither question.
- **What it did.** The two months and "Boss" come back, but the years, the rating and the comment are empty. A notice says "This page has changed", and quotes the years and the whole comment, but not the rating. After a closed tab, it also says "What you had typed here has been put back." If he dismisses the quote, the comment is gone.

### Bug 3: a candidate can scramble the dates in their corrections
- **Input.** Ann's employer is "Cedar" followed by U+202E, an invisible character that reverses text. She sends Jan 2012 to Dec 2016. It's sent back, and she changes 2012 to 2010.
- **Right answer.** "Changed from Cook at Cedar, Jan 2012 – Dec 2016". NOTES.md says that a correction gives the dates before and after, and the old ones are shown nowhere else.
- **What it did.** It draws "Cook at Cedar6102 ceD – 2102 naJ ,", and the new dates likewise. An ordinary Hebrew employer and title are drawn rightly.

### For the owner to decide
Each of these was seen, and the notes don't rule it out.
1. **A referee can't tell two spells in the same job apart.** Ann was Cook at Cedar in 2015–16 and again in 2020–22, and Bo is asked about both. His two emails, tasks and forms have the same words. If he gives the right dates in the wrong order, the report has 0 of 60 months, and says twice that his "dates don't fit".
2. **A decline keeps its place for good.** It can't be withdrawn, even if it says "I never worked with her". So ten declines leave a position that nobody else can be asked about, and its employer's name can't be corrected.
3. **Closing a check drops the emails that are waiting, and reopening doesn't send them.** Rita asks Gus while the relay is down, closes the check, and reopens it after the relay is back. Gus isn't emailed until he's reminded, and the report just has him as yet to reply. NOTES.md gives this only for a hold.

### What was tried
It all ran on the built server with a local mail relay, and the page in Chromium.
- **Accounts.** Odd addresses followed through to joining and signing in. Invitations that were repeated, disabled or sent to a member. Used and replaced reset links, other sessions after a new password, two admins demoting each other at once, and restarts with another ADMIN_EMAIL or SITE_URL.
- **Sessions.** A recruiter who was demoted or disabled with a report open lost it within three seconds, and the candidate who then signed in on that tab saw none of it. A referee's typing outlasted an ended session, and a reference that was sent while the server was down was saved once it was back.
- **The page.** Printing, dark mode, ten tabs, bad addresses, searching and sorting 130 checks, years in other digits, and five locales with their time zones. The timeline's bars matched its year labels at four widths. A report with 300 comments of 4,000 characters drew in 4 s, and followed a change in 0.4 s.
- **Data.** Each of the store's files but its spare room was cut short, altered and removed, with DATA_THERE set. The server either had all 300 references or refused to start, as did a second server on the same folder. Killed while busy and with a hung relay, it kept all 303 checks that it had confirmed, and sent each one's email once.
- **Not tried.** Backups, since `stet deploy docker` needs a tool that wasn't installed. `stet release` passed, but couldn't verify, for the same reason.

## 2027-01-08, at 34e2cb1
One bug, which needs an unusual employer's name. No wrong figure, lost data, panic or leak was found.

### Bug: a hold misses the same Turkish employer in capitals
- **Input.** Ann sends Analyst at "Yapı Kredi" and Manager at "YAPI KREDİ", which is the same name in capitals. She ticks "Don't contact yet" on the first. Rita asks Gus about the second.
- **Right answer.** Both positions are on hold, and Rita is refused. NOTES.md says that employers' names are compared ignoring case, and that nobody is asked about a position on hold.
- **What it did.** The report has only the first on hold, and offers "Ask a referee" for the second. Gus is emailed "Rita would like a reference for Ann's time at YAPI KREDİ." So the employer that Ann wanted kept out of it is contacted. "İş Bankası" and "İŞ BANKASI" do the same, while "Straße AG" and "STRASSE AG", or "ΟΔΟΣ" and "οδος", are held rightly.

### For the owner to decide
Each of these was seen. The notes allow them, but they could hurt someone.
1. **A hold misses a name that looks the same.** A tick on "Cedar Ltd" doesn't hold a position typed with two spaces between the words, though the report draws the two alike, and its referee is emailed. It's the same with a no-break space there, or with "McDonald's" and "McDonald’s".
2. **The candidate's own pick can count as independent.** Ann suggests Eli for Cook, and Rita asks him about Acme. Ann removes the suggestion, and Rita then types him in for Cook. The one report marks him as suggested for Acme and independent for Cook, and counts 24 months as covered "independently".
3. **A recruiter's reminder that a hold dropped still uses up the 24 hours.** Rita reminds Gus while the relay is down. Ann ticks his position, and unticks it an hour later. Gus gets nothing, and Rita is then told that he "has been reminded in the last 24 hours". NOTES.md says both that she "can remind once that's lifted", and that she can remind once in 24 hours.
4. **A candidate can test a guess at a referee's address.** Suggesting it is refused with "They've already been asked about this position."
5. **An invitation keeps someone from joining.** If an admin has invited an address, and it's then asked for a reference, "Create an account" is refused, and tells them to use the invitation or ask for another. Only an admin can send one, and the referee only knows the recruiter.
6. **Three of README.md's limits are as it says.** ann+x@example.com is accepted as a referee for ann@example.com. When the relay refuses a referee's address, the request is accepted all the same. After a recruiter is disabled, the candidate's reminder is accepted and not emailed, and the referee still joins and writes a reference that no recruiter can read.

### What was tried
All but item 3, which needed a simulated clock, ran on the built server with a local mail relay. The page ran in Chromium.
- **Figures.** The totals and the number of disagreements matched a separate model on 60 random checks, and on two of 30 positions and 300 references from 1950 on. The largest report took 0.1 s, as did a list of 5,001 checks. People listed all of 2,500 accounts.
- **Input.** The first and last months allowed, 22 odd addresses, and names with markup, control characters or 100 four-byte letters, followed into their emails.
- **Secrets.** The three screens' queries and both reminders of a referee, as each wrong person. A decline or a revised rating sent nothing to the candidate's open tab. No comment reached the log. After a referee signed out, neither Back, another tab nor the browser's storage had their words.
- **Repeats and failures.** Twenty reminders at once sent one email, and twenty requests at once stopped at ten. The 72 hours outlasted a killed server. Addresses that the relay deferred or refused didn't delay the others. A deferred email went after a restart, and one that a hold had overtaken didn't.
- **The page.** Double clicks, one reference revised in two tabs, a reload or a closed check while typing, a tick while offline or on a slow line, corrections, and a phone's width. Typing that couldn't be kept was quoted back.

### What README.md called proved
Two slips were planted in a copy, and the claims in src/notices.stet, src/references.stet and src/privacy.stet still held. The program has neither slip, and README.md now gives both gaps.
- Sending the recruiter's emails to the candidate. "Cy has replied" beside "Not answered" would give a decline away. src/notices.tests does compare each recipient.
- Showing a referee that their request is marked as suggested.
