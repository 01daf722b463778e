# Notes

## Open questions about the spec
- **Does a speaker have to be nominated?** The spec only bars people by topic and date, so here a nomination adds points, and anyone eligible may be chosen without one. A nomination for a talk that the member can't give is ignored, though it could be refused as a slip.
- **What is an institute's membership?** It may be more than its hopeful members, so the committee can give a head count. Without one, the members listed are counted. So if only some institutes give one, the others' shares shrink without a warning. The alternative is to require a head count of all or none.
- **May one member be a backup for several talks?** Here yes, so that each talk lists its best stand-ins. If two of those speakers withdraw, the member can still take only one of the talks. In a generated season of 40 talks, one member was first backup for five. The alternative is a different first backup for each talk, which would often be a weaker one.
- **How is a member identified?** Only by name, so someone who's listed as both "Ada Okafor" and "A. Okafor" is two members, and could get two talks. So are "De Luca" and "DeLuca", "Jean-Luc" and "Jean Luc", "Müller" and "Muller", and "Νίκος" and "ΝΙΚΟΣ". Refusing those would also refuse some who really differ, such as "Li Na" and "Lina". An id for each member would close the gap, but it changes the input.
- **How much does each factor weigh?** The spec gives no numbers. The defaults are a guess, and the committee can change each one.

## Rules that must always hold
1. No talk has two speakers, and no member gets two talks.
2. Nobody is asked to speak, even as a backup, outside their topics or on a day when they aren't available.
3. A talk never stays empty if reshuffling eligible speakers could fill it without emptying another.
4. Of the plans that fill the most talks, we get one with the best total of scores less institute costs.
5. Each further talk for one institute costs more than the one before.
6. A past talk never counts against me more as it gets older.
7. A backup has no talk of their own, so they're free to step in.
8. A talk's backups are its best replacements, each listed once, and as many as the policy and the free members allow.
9. The report's names, points and counts are those of the plan.

## Other rules
- Ties are settled by a lot that's drawn from each name and `as_of`. The same season always gives the same plan, whatever the order of its lists.
- Fair shares divide the talks that can be filled, not all that are offered, and are rounded to hundredths. They look at this season only: past talks count against the member, not the institute.
- An institute's cost never keeps a talk empty, and neither does a negative score.
- A past talk's weight falls in a straight line between one halving and the next. One that's dated after `as_of` counts in full.
- Points are whole numbers, so a fraction of a point for service is dropped. An institute's cost is rounded too, so with a very small `institute_step`, shares that differ by less than a talk may cost the same.
- Periods of availability that touch or overlap join up. A member with none is never chosen.
- A date that's listed twice among a member's past talks counts as two talks.
- Backups are ranked by the total that the plan would have if they replaced the speaker, so their institute's cost counts too, and their points may be out of order. An empty talk has none, since any backup would have filled it.
- Two names of one kind that differ only in case, spacing, invisible characters, the style of a hyphen or an apostrophe, or how a letter is encoded are refused as duplicates. The Turkish ı and İ count as i. Namesakes have to be told apart in their names.
- A space between two letters or digits does count, so "Li Na" isn't "Lina", except in Chinese, Japanese and Korean script. Any other difference makes another person too, such as an initial, a dropped accent or hyphen, a raised or lowered character, or a look-alike letter of another alphabet.
- A topic, institute or talk has to be spelled exactly as it's declared. An unknown name or field is refused, and so are a name of just spaces and invisible characters, and a head count below the institute's listed members.
- A season whose scores, or whose institute costs, are 2^32 points or more apart is refused.
