# Reviews

## 2027-01-08, at 34e2cb1
One bug, which needs an unusual employer's name. No wrong figure, lost data, panic or leak was found.

### Bug: a hold misses the same Turkish employer in capitals
- **Input.** Ann sends Analyst at "Yapı Kredi" and Manager at "YAPI KREDİ", which is the same name in capitals. She ticks "Don't contact yet" on the first. Rita asks Gus about the second.
- **Right answer.** Both positions are on hold, and Rita is refused. NOTES.md says that employers' names are compared ignoring case, and that nobody is asked about a position on hold.
- **What it did.** The report has only the first on hold, and offers "Ask a referee" for the second. Gus is emailed "Rita would like a reference for Ann's time at YAPI KREDİ." So the employer that Ann wanted kept out of it is contacted. "İş Bankası" and "İŞ BANKASI" do the same, while "Straße AG" and "STRASSE AG", or "ΟΔΟΣ" and "οδος", are held rightly.

### For the owner to decide
Each of these was seen. The notes allow them, but they could hurt someone.
1. **A hold misses a name that looks the same.** A tick on "Cedar Ltd" doesn't hold a position typed with two spaces between the words, though the report draws the two alike, and its referee is emailed. It's the same with a no-break space there, or with "McDonald's" and "McDonald’s".
2. **The candidate's own pick can count as independent.** Ann suggests Eli for Cook, and Rita asks him about Acme. Ann removes the suggestion, and Rita then types him in for Cook. The one report marks him as suggested for Acme and independent for Cook, and counts 24 months as covered "independently".
3. **A recruiter's reminder that a hold dropped still uses up the 24 hours.** Rita reminds Gus while the relay is down. Ann ticks his position, and unticks it an hour later. Gus gets nothing, and Rita is then told that he "has been reminded in the last 24 hours". NOTES.md says both that she "can remind once that's lifted", and that she can remind once in 24 hours.
4. **A candidate can test a guess at a referee's address.** Suggesting it is refused with "They've already been asked about this position."
5. **An invitation keeps someone from joining.** If an admin has invited an address, and it's then asked for a reference, "Create an account" is refused, and tells them to use the invitation or ask for another. Only an admin can send one, and the referee only knows the recruiter.
6. **Three of README.md's limits are as it says.** ann+x@example.com is accepted as a referee for ann@example.com. When the relay refuses a referee's address, the request is accepted all the same. After a recruiter is disabled, the candidate's reminder is accepted and not emailed, and the referee still joins and writes a reference that no recruiter can read.

### What was tried
All but item 3, which needed a simulated clock, ran on the built server with a local mail relay. The page ran in Chromium.
- **Figures.** The totals and the number of disagreements matched a separate model on 60 random checks, and on two of 30 positions and 300 references from 1950 on. The largest report took 0.1 s, as did a list of 5,001 checks. People listed all of 2,500 accounts.
- **Input.** The first and last months allowed, 22 odd addresses, and names with markup, control characters or 100 four-byte letters, followed into their emails.
- **Secrets.** The three screens' queries and both reminders of a referee, as each wrong person. A decline or a revised rating sent nothing to the candidate's open tab. No comment reached the log. After a referee signed out, neither Back, another tab nor the browser's storage had their words.
- **Repeats and failures.** Twenty reminders at once sent one email, and twenty requests at once stopped at ten. The 72 hours outlasted a killed server. Addresses that the relay deferred or refused didn't delay the others. A deferred email went after a restart, and one that a hold had overtaken didn't.
- **The page.** Double clicks, one reference revised in two tabs, a reload or a closed check while typing, a tick while offline or on a slow line, corrections, and a phone's width. Typing that couldn't be kept was quoted back.

### What README.md called proved
Two slips were planted in a copy, and the claims in src/notices.stet, src/references.stet and src/privacy.stet still held. The program has neither slip, and README.md now gives both gaps.
- Sending the recruiter's emails to the candidate. "Cy has replied" beside "Not answered" would give a decline away. src/notices.tests does compare each recipient.
- Showing a referee that their request is marked as suggested.
