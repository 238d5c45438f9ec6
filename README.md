# References With Dates

This web app lays each referee's firsthand knowledge along a job candidate's work history, and shows the stretches that nobody can speak for.

A **recruiter** opens a *check* on a **candidate**, who enters their positions and sends them. The recruiter asks **referees** about each position. Without seeing the candidate's dates, a referee says when they worked together, whether as boss or colleague, and how they rate the work. The recruiter's report shows the covered months, the gaps and the sharp disagreements, while the candidate sees only who has answered.

The candidate can also suggest referees, remind them, and put an employer *on hold* so that it isn't contacted yet. The report *marks* each request as suggested or independent, and lists the *corrections* that were made to a history after it was sent back. NOTES.md has the rules in full.

## Try it
Start the server with Stet. It saves in the folder data, and with no mail settings it prints each email.

    ADMIN_EMAIL=admin@example.com ADMIN_PASSWORD=a-trial-password stet run

Open http://127.0.0.1:8080, and play each person in turn. Press "Sign out" between the steps.

1. Sign in with that address and password. Press "New check", and open one on Ann, at ann@example.com, who is applying for Chef.
2. Press "Create an account", enter ann@example.com, the name Ann and the same password, and press "Join". The server prints an email, "Your code to join", with a code like `azsk-69td-wwdw`. Enter that code, and press "Join" again. Open "Your work history, for Chef", add Cook at Cedar from January 2020 to December 2022, and press "Send to Admin" and "Send it".
3. Sign in as the admin, open Ann's check, press "Ask a referee", and ask Bo, at bo@example.com.
4. Create Bo's account as you did Ann's, and open "A reference for Ann, Cook at Cedar". Give January 2021 to December 2022, "Boss" and "4 Strong", and send it.
5. Sign in as the admin, and open Ann's check. It's **66%** covered, with **24 of 36 months, 24 by a boss, 24 independently**. Nobody can speak for the **12 months** of 2020.

An admin is also a recruiter, invites other recruiters under People, and can demote or disable another admin. With no settings at all, the server starts but has no recruiter.

## What's proved, and what's only tested
This command checks everything. The tests need Node 22.15 or later, some need Chromium, and one needs Python 3.9 or later.

    stet prove --thorough && stet test --thorough --scripts

The proofs are about what the server saves and sends. They take Stet's store and sign-in on trust, and say nothing of a call that panics or of how long one takes. That an allowed call goes through is only tested, unless it says "exactly when" below.

**The report** is proved to have each position and each of its referees once, with their own reply. A month is covered exactly when it's inside both a position and the dates of one of its referees, and it counts once. The totals, timelines, disagreements and dates that don't fit are proved right. Its heading, the order of its positions and referees, and the figures in the list of checks are only tested.

**Corrections.** It's proved that a sent history is copied before it can change, and that the report has every position of every copy, as it was sent. A comparison of two histories is proved to make nothing up, and to list any details that are in just one of them. It's only tested that each correction compares one sending with the next, in order, and is rightly marked as sent; that an empty one is left out, as is a position that was removed and entered again; and that the list says "History changed" just when the report does. A history that was sent back before the app kept copies has none.

**Suggestions and holds.** It's proved that no referee is asked or reminded against a hold, that only the candidate can lift one without deleting the check, that each request is marked truly, and that nobody is emailed for being suggested. No email to a referee is written against a hold, but one that's already on its way can't be stopped. It's only tested which employers' names count as the same, which one a refusal names, which answer to asking for names is saved, and when a check is "To do". So are the limit of 10, refusing to suggest someone who was already asked, and the emails of news with their ten minutes.

**A candidate's reminder** is proved to be accepted exactly when the check is theirs and open, the referee has given no reference, no hold is against it, and they've sent none for that request in 72 hours. It then queues that referee's usual email and no other. The wording of the refusals, the time in the candidate's list, and that the email arrives are only tested.

**Who gets what.** It's proved that a report goes only to its recruiter, the history screen's data only to the candidate, and a reply only to its referee and the recruiter. Looking up a check, a position, a suggestion or a request refuses a stranger in the same words whether or not it exists. It's only tested that every call does that before it says anything else, that an email goes to the right candidate or recruiter, and that people have shown their addresses to be theirs.

**Secrets.** It's proved that a referee's screen and "Asked of you" don't depend on the candidate's dates, on suggestions or holds, or on anyone else's reply. The history screen and the answer to a candidate's reminder don't depend on what a reference says, or on a decline. No email about a check depends on the candidate's dates, on what a reply says, or on the note that a history was sent back with. That a referee isn't shown their request's mark isn't proved. It's only tested that nothing else gives a secret away, such as the answer to saving a reference; that only the recruiter is emailed about a reply; and that an email is sent as it was written.

**Changing data.** Every change is proved to keep the rules in src/state/enforced.stet, with the exceptions in the next paragraph. For instance, only the referee writes a reply, nobody can drop a reference without deleting its check, and nothing in a closed check changes. These proofs say nothing of what another release saved. It's only tested that someone who is refused an account can't then sign in, that the current month is worked out rightly, and that a saved reference is what the referee typed.

Three rules are checked on every change instead: a new account has the address that it signs in with, nobody has two requests or two suggestions for a position, and nothing that's deleted leaves rows behind. Dates that end before they start, and ratings outside 1 to 5, are refused as a call is read.

**Everything else is only tested.** That includes the whole page, the candidate's list of who has answered, accounts and roles, the limits on changes and sign-ups, when email is sent, and the 24 hours between a recruiter's reminders. The tests compare the server with plain models, try every route as the wrong person, and simulate races, lost replies and crashes.

## Limits
- **Admins are trusted with other people's accounts.** A candidate who is an admin can disable their own referees or recruiter, though they can't read a reference.
- **A +tag makes a different person,** so ann+ref@example.com can be a referee for ann@example.com.
- **An invitation keeps someone from joining by themselves.** They have to use it, and only an admin can send another.
- **A departed recruiter's checks stay open.** Their referees can still join, are shown "To do", and write references that nobody else can read or delete unless that recruiter is restored.
- **A hold goes by the employer's name.** It overlooks case, spacing, invisible characters and how an accent or an apostrophe was typed, but "Cedar Ltd" misses "Cedar" and "CedarLtd", and "Café" misses "Cafe".
- **Holds and marks go by addresses, within one check.** A suggested person who is asked at another address is "Independent", and can be asked about a position that isn't on hold.
- **A hold doesn't follow someone who was only typed in.** Unless they're suggested for the position on hold, they can still be asked and reminded about the others.
- **A removed suggestion is remembered only by the marks that it left.** With none, that person is "Independent" when they're next asked. An earlier "Independent" stays if they're suggested later.
- **A candidate can test a guess at a referee's address,** since suggesting it for that referee's position is refused.
- **A referee can't tell two spells in the same job apart,** since both requests have the same words. The right dates in the wrong order cover nothing.
- **A decline can't be withdrawn.** It uses one of the position's ten places for good, and the employer and the title can no longer be corrected.
- **A candidate isn't told whether their reminder was emailed.** None goes to a referee who has declined, or in a departed recruiter's name.
- **A hold, or closing a check, drops the emails that are waiting to go.** Lifting it or reopening doesn't send them, and a dropped reminder still counts toward the recruiter's 24 hours or the candidate's 72.
- **Nobody is told of mail that couldn't be sent.** It's given up if the relay refuses it, or after three days, and the report just says "No reply yet".
- **An unsent reference is kept in that browser, unencrypted,** until it's sent, erased, or left unopened for six months. Dialogs keep no draft, so after a reload their typing is only quoted.
- **One message can be reversed by a name.** Stet's own message quotes a name to someone who changed it in two tabs at once. site/catalogs/en.json guards that against U+202E, unless U+2069 ends the guard first.

## Putting it online
Stet's pages are experimental, and `stet doc KNOWN.pages` lists their known bugs.

For a hosting service, run `stet release --verify --target x86_64-linux-gnu` and then `stet deploy docker`, which adds a Dockerfile and out/backup. Ship everything in out/, and give it these settings. `stet doc DEPLOY BACKUPS` has the rest.
- HOST=0.0.0.0 serves other machines, and PORT is 8080 by default. HOSTS lists the names that people call it by, separated by commas. The server refuses any other, apart from an address or a local name such as localhost.
- STET_BEHIND_PROXY=https says that a proxy handles TLS. With no proxy, set it to `none`, and passwords and cookies then travel unencrypted.
- DATA is the folder that it saves in, on a disk that lasts. After the first start, set DATA_THERE=1, so that it won't start empty if that disk is missing. Back it up with `out/backup --from FOLDER --to NEW_FOLDER`, and never with cp.
- DATA and its backups hold references unencrypted, and may still hold a deleted check's. The log has no ratings or comments, but does say which account gave or declined each reference.
- ADMIN_EMAIL and ADMIN_PASSWORD add an admin. Use an address that's yours, since its mail can reset the password. If no admin can sign in, a new address adds another.
- SMTP is the mail relay's HOST:PORT, and SMTP_LOGIN is user:password@HOST if it needs a login. MAIL_FROM is the sender's address, and SITE_URL is where a mail's links lead. If MAIL_FROM is missing, the server runs, but nobody can join, be invited or reset a password.

## Working on it
AGENTS.md has a map of the code. The page uses Stet's parts, but draws the timeline by hand, since there's none for charts. It leaves out extra/zoomable, since the timeline always fits; extra/diff_view, since a correction pairs positions by their ids; widgets/range_slider, since its ends would hint at the candidate's dates; and widgets/relative_time, since only a mouse can get its date.
