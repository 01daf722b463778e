# Reviews

## 2027-01-07, after the ticket on notice
**No bug found.**

### What I tried
- 10,000 generated seasons, half of them full of ties, against a separate model that tries every plan of the small ones. Each was also shuffled, and planned again as invitations went out, speakers declined and `as_of` moved on. Speakers, points, shares, backups, changes and unusable nominations all agreed, and a lone decline always went to the first backup.
- 3,000 seasons without notice against the build from before notice, with the same output each time. The owner's 23 cases pass.
- Notice at 66, 67, 0, 65535 and beyond, wrong types, repeated and misspelled fields, odd dates, a file cut short, doubled or in another encoding, control characters in names, and names that look alike. Another project called the library too.
- Time. 40 talks and 400 members took under 1 s in every shape tried, and 400 and 4,000 took about 2 s with everyone eligible for everything. The slowest shape lists each member's year as 365 periods of one day, which took 0.9 s and 70 s at those two sizes.

### For the owner to decide
README.md or NOTES.md allows each of these, but each could hurt someone. They all start from examples/season.json. "With invitations" means that Emi, Ada and Chen are invited to its first three talks.

1. **An invited member keeps a talk at short notice, with no warning.** The ticket doesn't exempt them, and none of its cases has an invited member who needs notice.
   - With invitations, give Chen 120 days' notice and bring EPS Higgs forward to 2027-03-02 through 03-05, 54 days away. Chen is still its speaker, and the report says "Kept 3 of 3 invitations". NOTES.md asks about a letter that went out late, but not about a talk whose dates change.
   - Likewise, if Emi needs 67 days and is entered as invited to Moriond Higgs, 66 days away, she gets it.
   - Should the report list the speakers who have less notice left than they need?
2. **With no invitations, talks that are already over get speakers.** Set `as_of` to 2027-04-01. Emi and Ada get the two March talks, with no warning, and so Ada isn't considered for EPS Higgs. Should such a talk be refused, or left empty?
3. **One person under two spellings gets two talks.** Add a copy of Ada as "A. Okafor", and she gets both Moriond talks.
4. **One talk that has started can stop the whole plan.** With invitations, set `as_of` to 2027-03-15, the second day of Moriond Higgs, and have Emi decline it. The season is refused, so no backup is offered, though Bruno gets it a day earlier. It's also refused from 2027-09-07, until the empty Vertex upgrade is removed. Notice leaves more talks empty, so this will come up more often.
5. **`notice` is reported for a talk that's been given.** With invitations, `as_of` 2027-03-15 and 1 day's notice for Ada, her nomination for Moriond Higgs is listed as unusable, though it was sound when Emi was chosen. Such rows build up through the season, and could hide a real slip.
6. **`describe` trusts an edited plan.** A library caller who sets `plan.speakers[0] = 0` gets a report in which Ada has two talks, with no warning.
