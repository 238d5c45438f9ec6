# References With Dates

A reference checker that lays each referee's firsthand knowledge along a candidate's work history, and shows the stretches nobody can speak for.

1. A **recruiter** opens a check, and the candidate is emailed a link.
2. The **candidate** enters their positions and sends them. They can also suggest referees, and put an employer on hold. Of the references, they see only which referees have answered, and they can remind the others.
3. The recruiter asks **referees** about each position, and can ask the candidate for more names. Referees say when they worked with the candidate, whether as boss or colleague, and how they rate the work. They aren't shown the candidate's dates.
4. The recruiter gets a timeline of covered months, gaps and sharp disagreements, which follows the replies as they arrive. Each request is marked as suggested or independent.
5. The recruiter can send a history back to be corrected. The report and the list of checks then say if it was changed, and the report lists each correction.

NOTES.md has the rules, and what was decided where the brief is silent.

## Limits
- **Admins are trusted with other people's accounts.** A candidate who is an admin can disable their own referees or recruiter, though they can't read a reference.
- **A +tag makes a different person.** ann+ref@example.com can be a referee for ann@example.com, if the recruiter doesn't notice.
- **A hold goes by the employer's name.** It overlooks case, how an accent was typed, spacing, the shape of an apostrophe and invisible characters. Any other difference makes another employer, so a hold on "Cedar Ltd" misses "Cedar" and "CedarLtd", and one on "Café" misses "Cafe".
- **Holds and marks go by addresses, within one check.** Someone who is asked at another address than the suggested one is "Independent", and can be asked about a position that isn't on hold.
- **A removed suggestion is remembered only by its marks.** Someone with neither a suggestion nor a request that's marked as suggested left in the check is "Independent" when they're next asked. An earlier "Independent" stays if they're suggested later.
- **A hold doesn't follow someone who was only typed in.** If they were asked about Cedar and never suggested for it, they've been asked already, so they can still be asked and reminded about Acme while Cedar is on hold.
- **A candidate isn't told whether their reminder was emailed.** None goes to a referee who has declined, or in a departed recruiter's name, but the list says "You reminded them" all the same.
- **A candidate can test a guess at a referee's address.** Suggesting it for that referee's position is refused with "They've already been asked about this position."
- **A referee can't tell two spells in the same job apart.** They aren't shown the candidate's dates, so both requests have the same words. The right dates in the wrong order cover nothing.
- **A decline keeps its place for good.** It can't be withdrawn, so it uses one of the position's ten places, and the employer and the title can no longer be corrected.
- **An invitation keeps someone from joining by themselves.** If an admin has invited an address that's then asked for something, they have to use the invitation, and only an admin can send another.
- **A hold or closing a check drops the emails that are still waiting to go.** Lifting the hold or reopening doesn't send them, so the person has to be reminded. A reminder that was dropped still counts toward the recruiter's 24 hours, or the candidate's 72.
- **An unsent reference is kept in that browser, unencrypted.** It stays until it's sent or erased, as by signing out, or until nobody has opened it for six months. The dialogs keep no draft, so after a reload their typing is only quoted.
- **One message can still be reversed, for the person who typed the name.** If they change a name in two tabs at once, Stet's own message quotes it. site/catalogs/en.json guards that against U+202E, but not against a name that's made to end the guard first, as with U+2069.
- **A departed recruiter's checks stay open.** Their referees can still join, are shown "To do", and write references that nobody else can read or delete unless that recruiter is restored.
- **Nobody is told of mail that couldn't be sent.** It's given up if the relay refuses it, or after three days of trying, and the report just says "No reply yet".

## Running it
It's written in Stet. Its tests and `stet run --watch` need Node 22.15 or later. Some tests need Chromium, and one needs Python 3.9 or later.

    ADMIN_EMAIL=you@example.com ADMIN_PASSWORD=… stet run --watch    # serves it at http://127.0.0.1:8081
    stet prove --thorough && stet test --thorough --scripts          # checks everything

Sign in as that admin, who is also a recruiter, and invite other recruiters under People. Candidates and referees create their own accounts once they've been asked, with a code that's mailed to them. Anyone else needs an invitation. Without mail settings, `stet run` prints each email. The server also starts with no settings at all, but then has no recruiter. Any admin can demote or disable another.

## What's proved
The proofs are about what the server saves and sends. Three gaps are shared by all of them:
- How the page shows it is only tested.
- That something allowed does go through is only tested, unless a rule says exactly when it's accepted.
- They say nothing of a call that panics, or of how long one takes. They take Stet's store and sign-in on trust.

**The report** (src/report_spec.stet, src/findings.stet, share/coverage.stet). Whatever is saved, in the report that a recruiter is sent:
- Each of the check's positions is there once. So is each referee who was asked about it, with their own reply, their mark as suggested or independent, and the time of the candidate's reminder.
- A month is covered exactly when it's inside both a position and the dates of one of that position's referees. It counts once, however many referees or positions share it. The months "by a boss" are counted the same way, from bosses alone, and those covered "independently" from requests that are marked independent. So a hold changes no figure.
- The whole timeline, and each position's, runs from the first month worked to the last. Each month on it is rightly marked as covered, disputed, a gap or between positions.
- Each pair of a position's referees who share one of its months, with ratings two or more apart, is listed once with the months that they share. No other pair is, and those are just the months that the timelines mark as disputed.
- A referee's dates "don't fit" exactly when three or more of their months are outside the position, and that count is right.
- The numbers asked and answered are right, and a percentage is the true one, rounded down.

Only tested: the report's heading, the order of its positions and referees, and the figures that the list of checks takes from it.

**Corrections** (src/corrections.stet, src/report_spec.stet, src/rules.stet):
- Before a sent history can change, an exact copy of it is saved. Nobody can make up or edit a copy, and it goes only with its check.
- Each position in each of those copies is in the report, with the employer, title and dates that were sent. It's in the present history, or in a correction as removed or as it was before a change.
- When two histories are compared, the changed positions are exactly those in both that differ. Only one that has gone is listed as removed, and only a new one as added. A position whose details are in just one of the two is always listed.

Only tested: that each correction compares one sending with the next, in order, and is rightly marked as sent or not; that an empty one is left out, as is a position that was removed and entered again; and that the list of checks says "History changed" just when the report does. A history that was sent back before the app kept copies has no copy.

**Suggestions, names and holds** (src/state.stet, src/rules.stet, src/leads.stet, src/notices.stet):
- A position is on hold exactly when the candidate has ticked it, or another in its check with the same employer. Which names count as the same is only tested.
- Nobody is asked or reminded about a position on hold. Nor is an address that's suggested for one, about any position in that check. No email to a referee is written against a hold, though one that's already on its way can't be stopped.
- Only the candidate, while the check is open, ticks, unticks, suggests or removes a suggestion. So nobody else can lift a hold, short of deleting the check.
- Neither the candidate nor the recruiter is ever suggested. A suggestion is never edited, and stays while that person has a request about that position.
- A request is marked as suggested exactly when, as it's made, its address is among that check's suggestions or has a request there that's marked so. Otherwise it's independent. So nobody is newly marked "Independent" in a check that marks them as suggested. A mark never changes, and an older request never gets one.
- Only the recruiter asks for names, while the history is sent, and at most once in 24 hours for a position. Only the candidate answers.
- Nobody is emailed for being suggested. An email that asks for a reference goes to that request's referee, and any other about a check goes to a candidate or a recruiter. That it's the right candidate or recruiter is only tested.
- The candidate and the recruiter are each sent every position's saved suggestions, its tick, whether it's on hold, and how asking for names stands.

Only tested: the limit of 10, refusing to suggest someone who was already asked, which employer a refusal names, which answer is saved, when a check is "To do", and the emails of news with their ten minutes.

**A candidate's reminders** (src/reminders.stet, src/rules.stet, src/notices.stet):
- One is accepted exactly when it's from the check's own candidate, the check is open, the referee has given no reference, no hold is against it, and the candidate hasn't sent one for that request in the last 72 hours.
- One that's accepted saves its time and queues that referee's usual email, and no other. One that's refused queues nothing.
- Nobody else can set that time, and nobody can clear it or move it on by less than 72 hours. A request that's withdrawn and made again starts afresh.
- No email that asks for a reference is written once that referee has given one or declined.

Only tested: the wording of the refusals, the time that the candidate's list gives for a reminder, and that the email arrives.

**Who gets what** (src/access.stet, src/main.stet):
- A report goes only to the check's recruiter, while they're a recruiter, and their list has only their own checks.
- The history screen's data goes to the candidate and nobody else, with just that check's positions. The reference screen's goes to that referee and nobody else, with their own reply.
- A saved reference or decline can be read by its referee and by the check's recruiter, and never by the candidate or anyone else. They get what's saved for that request, and "No reply yet" only if nothing is.
- Looking up a check, a position, a suggestion or a request refuses a stranger in the same words, whether or not it exists. That every call does this before it says anything else is only tested.

Candidates and referees are matched by their account's address. That it's the one that they sign in with is checked as each account is made. That they've shown it to be theirs is only tested.

**Secrets** (src/privacy.stet). These hold for refusals too. The *inbox* is the screen "Asked of you".
- The candidate's dates, old or new, make no difference to what the reference screen or the inbox is sent, and nor does anyone else's reply.
- What a reference says, whether a referee has declined, and the histories that were sent earlier make no difference to what the history screen is sent.
- What a reference says, and whether a referee has declined, make no difference to the answer that a candidate gets to a reminder, or to the request that it saves.
- Suggestions and ticks make no difference to what the reference screen or the inbox is sent, and asking for names makes none to the reference screen. That a referee isn't shown their request's mark, as suggested or independent, isn't proved.
- In an email about a check, neither the subject, the text nor the recipient depends on the candidate's dates, old or new, on what a reply says, on whether it's a decline, or on the note that a history was sent back with.

Only tested: that nothing else gives these away, such as the answer to saving a reference; that only the recruiter is emailed about a reply, so that the candidate can't work out a decline; and that an email is sent as it was written.

**Changing data** (src/state.stet, src/rules.stet), for every change that anyone can make:
- An account is added only by an admin, which includes the first admin's own, or for an address that's the candidate of an open check or has a request in one. That someone who is refused can't then sign in is only tested.
- Only a recruiter opens a check, never on themselves, and its recruiter and candidate never change. Only its recruiter closes, reopens or deletes it, or sends its history back.
- Only the candidate writes or sends their history, and they can't write it while it's sent. A position that has a request to a referee keeps all but its dates.
- Only the recruiter asks referees, who are never the candidate or the recruiter, going by their addresses. All that anyone else can change in a request is the time of the candidate's own reminder.
- Only the referee writes their reply. A reference goes only with its whole check.
- Nothing in a closed check changes, and only a closed one is deleted.
- No position's dates are past the current month. Working out which month that is is only tested.

Those rules say nothing of what another release saved. Three changes have proofs of their own:
- Giving a reference saves what the referee is told was saved, with no dates in the future. That it's what they typed is only tested.
- Declining saves the reason that was given.
- Deleting a check removes its positions, the copies of its history, its suggestions, ticks and asking for names, its requests and their replies.

## What's checked as it runs
Three rules aren't proved for every mutation, but are checked on every change: a new account has the address that it signs in with, nobody has two requests or two suggestions for a position, and nothing that's deleted leaves rows behind. Dates that end before they start, and ratings outside 1 to 5, are refused as a request is read.

## What's only tested
Everything else, including the candidate's list of who has answered, accounts and roles, the limits on changes and sign-ups, when email is sent, the 24 hours between a recruiter's reminders, and the page.

- src/access.tests tries every route across two checks. It also plays a check twice, changing one secret, and compares all that outsiders are sent. The secrets are what a referee said, whether they declined, the candidate's dates, the ones that they sent earlier, whether there's a suggestion, a hold or asking for names, and whether the check exists.
- src/account.tests does the same for someone who tries to join without the right code, where the secret is whether the address was asked.
- src/corrections.tests compares generated edits with a plain model, reads the corrections off the page, and opens data that was saved before they were kept. test/largest.py runs 64 corrections of 30 positions through the built server, then a check with 300 suggestions, 600 reminders, 300 references and 30 holds, and one with 300 referees who were typed in.
- src/leads.tests compares generated suggestions, ticks, requests, reminders and waits with a plain model, including the emails that they cause. src/suggestions.tests opens data that was saved before there were marks, and src/reminders.tests data from before candidates could remind.
- src/holds.tests draws pairs of employers' names in many spellings, checks which share a hold, and opens data from before those spellings counted.
- src/references.tests presses every arrow key on every choice of a referee's form in Chromium, and leaves the form in four ways to see that it comes back whole.
- src/directions.tests reads each screen, dialog, refusal and email of a check whose names could reverse the text around them, and share/words.tests draws such names. Both go by a plain model of how a line is ordered, and src/corrections.tests measures where Chromium draws a correction's dates.
- src/report_spec.tests runs generated replies, reminders and corrections on the server and on a plain model, and compares what the recruiter, the candidate and the referees are sent.
- src/notices.tests compares the recipient, the subject and the whole text of every kind of notice.
- src/report.tests reads the totals, the timeline's bars and the findings off the page, and compares them with answers that were worked out by hand.
- src/routes.tests has people acting at once, lost replies, crashes and restarts, and takes each limit on a caller to its edge.

## Reading the code
Start with src/rows.stet and src/state.stet for the data, and src/access.stet for who may see it. In src/, history.stet is the candidate's side, references.stet is the referee's, and checks, requests, report, corrections and overview.stet are the recruiter's. reminders.stet has both the recruiter's reminders and the candidate's. The candidate and the recruiter find referees together in suggestions, names, holds and news.stet, and leads.stet is what they're both shown of that. employers.stet says which names a hold takes as the same. The page starts in site/src/app.stet, and both sides use share/.

The page uses Stet's look, data tables, dialogs, drafts, menus, tabs, toasts, tooltips and icons. The timeline is drawn by hand, since there's no part for charts. It leaves out extra/zoomable, since the timeline always fits its width; extra/diff_view, which compares documents and files, since a correction pairs positions by their ids; widgets/range_slider, since a slider's ends would hint at the candidate's dates; and widgets/relative_time, since only a mouse can get its date.

## Putting it online
Stet's pages are experimental, and `stet doc KNOWN.pages` lists their known bugs.

For a hosting service, run `stet release --verify --target x86_64-linux-gnu` and then `stet deploy docker`, which adds a Dockerfile and out/backup. Ship everything in out/, and give it these settings. `stet doc DEPLOY BACKUPS` has the rest.
- HOST=0.0.0.0 serves other machines, and PORT is 8080 by default. HOSTS lists the names that people call it by, separated by commas, such as notes.example.com or a router's nas.lan or nas.fritz.box. The server refuses any other, apart from an address or a local name such as localhost.
- STET_BEHIND_PROXY=https says that a proxy in front of it handles TLS. With no proxy, as on a local network, set it to `none`. Passwords and cookies then travel unencrypted.
- DATA is the folder that it saves in, which has to be on a disk that lasts. After the first start, set DATA_THERE=1, so that it won't start empty if that disk is missing. Back it up with `out/backup --from FOLDER --to NEW_FOLDER`, and never with cp.
- DATA and its backups hold references unencrypted, and may still hold a deleted check's. The log has no ratings or comments, but does say which account gave or declined each reference.
- ADMIN_EMAIL and ADMIN_PASSWORD add an admin. Use an address that's yours, since its mail can reset the password. If no admin can sign in, a new address adds another.
- SMTP is the mail relay's HOST:PORT, and SMTP_LOGIN is user:password@HOST if it needs a login. MAIL_FROM is the sender's address, and SITE_URL is where a mail's links lead.
