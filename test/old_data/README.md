# Data that older builds saved
Each folder is the DATA of a scene that ran on an older build, and the tests open it with test/helpers/old_data.tests. Today's build can't write these again, so never edit or replace one. Rita is the recruiter, Ann is the candidate, and a check is for "Head of Design" unless it says otherwise.

- **before_corrections** is from the last build that kept no copy of a sent history. There are two checks, each with Acme for all of 2020. The first is sent and has Bo's reference, and the one for "Cook" is sent back. Eve has joined, though nobody asked her.
- **before_suggestions** is from the last build that had no suggestions. Ann has sent Analyst at Acme, from 2018 to 2020, and Bo has spoken for the first two years as her boss.
- **before_reminders** is from the last build in which only recruiters reminded. It has the check that `awaiting_replies` sets up in src/reminders.tests. Rita then reminded Cy on March 2 at 11:00.
- **before_spellings** is from the last build whose holds ignored little but case. In the check for "Banker", Ann ticked Yapı Kredi, and Gus was then asked about YAPI KREDİ. In the one for "Chef", she corrected the first year of three positions from 2012 to 2010.
