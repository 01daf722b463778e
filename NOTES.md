# Notes

## Open questions about the spec
None.

## Rules that must always hold
1. No talk has two speakers, and no member gets two talks.
2. Nobody is asked to speak, even as a backup, outside their topics or on a day when they aren't available.
3. A talk never stays empty if reshuffling eligible speakers could fill it without emptying another.
4. Of the plans that fill the most talks, we get one with the best total of scores less institute costs.
5. Each further talk for one institute costs more than the one before.
6. A past talk never counts against me more as it gets older.
7. A backup has no talk of their own, so they're free to step in.
8. A talk's backups are its best replacements, each listed once, and as many as the policy and the free members allow.
9. The report's names, points and counts are those of the plan.
10. No plan weighs one institute's head count against another's count of listed members.
11. Every nomination is either one that the member could take up, or is listed once with its true reason, and never both.

## Other rules
- Head counts are given for every institute or for none, even for an institute with no listed members. A count of 0 is given, and `null` isn't. With none, the listed members are counted.
- A season with only some head counts is refused, by naming the first institute without one and the first with one. Any other mistake is named ahead of that. Being too large isn't such a mistake, since it's only found by planning.
- A nomination adds points, and isn't required.
- A nomination can't be used if the member lacks the talk's topic, or isn't available on all of its days. That doesn't refuse the season or change its plan. The report lists it, even if the member has another talk or the talk is empty, in the season's order of talks and then of members. A nominee who could give the talk and wasn't chosen isn't listed.
- A member is known by name, with no id. The committee keeps one spelling for each person.
- One member may be a backup for several talks, even the first backup.
- The default weights in README.md are the settled ones, and so is the rounding of institute costs.
- Ties are settled by a lot that's drawn from each name and `as_of`. The same season always gives the same plan, whatever the order of its lists.
- Fair shares divide the talks that can be filled, not all that are offered, and are rounded to hundredths. They look at this season only: past talks count against the member, not the institute.
- An institute's cost never keeps a talk empty, and neither does a negative score.
- A past talk's weight falls in a straight line between one halving and the next. One that's dated after `as_of` counts in full.
- Points are whole numbers, so a fraction of a point for service is dropped. An institute's cost is rounded too, so with a very small `institute_step`, shares that differ by less than a talk may cost the same.
- Periods of availability that touch or overlap join up. A member with none is never chosen.
- A date that's listed twice among a member's past talks counts as two talks.
- Backups are ranked by the total that the plan would have if they replaced the speaker, so their institute's cost counts too, and their points may be out of order. An empty talk has none, since any backup would have filled it.
- Two names of one kind that differ only in case, spacing, invisible characters, the style of a hyphen or an apostrophe, or how a letter is encoded are refused as duplicates. The Turkish ı and İ count as i. Namesakes have to be told apart in their names.
- A space between two letters or digits does count, so "Li Na" isn't "Lina", except in Chinese, Japanese and Korean script. Any other difference makes another person too, such as an initial, a dropped accent or hyphen, a raised or lowered character, or a look-alike letter of another alphabet.
- A topic, institute or talk has to be spelled exactly as it's declared. An unknown name or field is refused, and so are a name of just spaces and invisible characters, and a head count below the institute's listed members.
- A season whose scores, or whose institute costs, are 2^32 points or more apart is refused.
