# Reviews

## 2027-01-07, after the ticket on notice
**No bug found.**

### What I tried
- 10,000 generated seasons, half of them full of ties, against a separate model that tries every plan of the small ones. Each was also shuffled, and planned again as invitations went out, speakers declined and `as_of` moved on. Speakers, points, shares, backups, changes and unusable nominations all agreed, and a lone decline always went to the first backup.
- 3,000 seasons without notice against the build from before notice, with the same output each time. The owner's 23 cases pass.
- Notice at 66, 67, 0, 65535 and beyond, wrong types, repeated and misspelled fields, odd dates, a file cut short, doubled or in another encoding, control characters in names, and names that look alike. Another project called the library too.
- Time. 40 talks and 400 members took under 1 s in every shape tried, and 400 and 4,000 took about 2 s with everyone eligible for everything. The slowest shape lists each member's year as 365 periods of one day, which took 0.9 s and 70 s at those two sizes.

### For the owner to decide
README.md or NOTES.md allows each of these, but each could hurt someone. They all start from examples/season.json. "With invitations" means that Emi, Ada and Chen are invited to its first three talks.

1. **An invited member keeps a talk at short notice, with no warning.** The ticket doesn't exempt them, and none of its cases has an invited member who needs notice.
   - With invitations, give Chen 120 days' notice and bring EPS Higgs forward to 2027-03-02 through 03-05, 54 days away. Chen is still its speaker, and the report says "Kept 3 of 3 invitations". NOTES.md asks about a letter that went out late, but not about a talk whose dates change.
   - Likewise, if Emi needs 67 days and is entered as invited to Moriond Higgs, 66 days away, she gets it.
   - Should the report list the speakers who have less notice left than they need?
2. **With no invitations, talks that are already over get speakers.** Set `as_of` to 2027-04-01. Emi and Ada get the two March talks, with no warning, and so Ada isn't considered for EPS Higgs. Should such a talk be refused, or left empty?
3. **One person under two spellings gets two talks.** Add a copy of Ada as "A. Okafor", and she gets both Moriond talks.
4. **One talk that has started can stop the whole plan.** With invitations, set `as_of` to 2027-03-15, the second day of Moriond Higgs, and have Emi decline it. The season is refused, so no backup is offered, though Bruno gets it a day earlier. It's also refused from 2027-09-07, until the empty Vertex upgrade is removed. Notice leaves more talks empty, so this will come up more often.
5. **`notice` is reported for a talk that's been given.** With invitations, `as_of` 2027-03-15 and 1 day's notice for Ada, her nomination for Moriond Higgs is listed as unusable, though it was sound when Emi was chosen. Such rows build up through the season, and could hide a real slip.
6. **`describe` trusts an edited plan.** A library caller who sets `plan.speakers[0] = 0` gets a report in which Ada has two talks, with no warning.

## 2027-01-07, a second look
**No bug found.**

### What I tried
- 4,000 seasons of 12 to 60 talks and up to 400 members against a separate exact solver, with settings from their least to 65535, head counts up to 2^32 − 1, and invitations that no plan had suggested. About a quarter had to move invited speakers. The talks filled, invitations kept, totals, shares and backups all agreed. Each was then taken through up to five declines in a row, and the first backup, if there was one, always stepped in.
- 2,000 seasons against two older builds, from before invitations and from before unusable nominations. The answers were the same, ties included, as those tickets ask.
- Twelve awkward shapes, such as a chain in which every speaker has to move, an institute for each member, 65535 backups and 100 past talks each. At 40 talks and 400 members, none took 0.1 s. At ten times that, the slowest took 8 s, with everyone nominated for everything.
- The command with links, folders, slow pipes, closed streams, a full disk, a Windows file and its own output as input, and with odd forms of `service_months`, head counts and `invited`. Each gave a plan or the exit code that README.md promises.
- 10,000 retypings of names in many scripts, mixing up to four kinds of change, which were all refused as duplicates. Particle names such as B⁺ and B⁻, or η and η′, stay apart.
- The demo, and an outside caller that saves a season and a report as JSON and reads them back.

### For the owner to decide
These are in addition to the six above, and start from the same example.

7. **A speaker who won't move can end up with no talk.** Invite Ada to Moriond Higgs and Chen to EPS Higgs. The plan moves Ada to Moriond top, and gives Emi her talk. README.md has the committee write to both and update `invited`, and says "Someone who won't move declines the other talk". If Ada declines after that update, Emi keeps Moriond Higgs, Moriond top is empty, and Ada has nothing. If she declines before it, she keeps Moriond Higgs. Should the steps say to get a moved speaker's answer before writing to their replacement?
8. **A day later, the first backup can be passed over.** Add a copy of Bruno as "Fay Lund". With invitations, Moriond Higgs has the backups "Fay Lund; Bruno Keller". Have Emi decline it and move `as_of` on one day, as step 2 of "Planning again" says to. Bruno gets it, though they still tie, because the lots are drawn again. So the first-backup rule only helps a committee that leaves `as_of` alone, and then notice is counted from a day that has passed. Should one draw last for the whole season?
9. **A mistyped year changes the plan, with no warning.** Give Chen a past talk on 2030-03-01, meaning 2020. It counts in full, and Dana gets EPS Higgs in Chen's place. Or make Emi available in March 2026, meaning 2027, and she's left out of the report altogether. Should the report list past talks that are after `as_of`, and members who can give no talk?
10. **Someone who drops out can be asked for another talk on the same days.** With invitations, add a second Higgs talk on the days of EPS Higgs, and have Chen decline EPS Higgs. Chen is asked for the new one. That's right if Chen didn't want that talk, but a wasted letter if Chen can't travel. Should the steps say to correct `available` too in that case?
