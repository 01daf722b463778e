# Notes

## Open questions about the spec
None.

## Rules that must always hold
1. No talk has two speakers, and no member gets two talks.
2. Nobody is asked to speak, even as a backup, outside their topics, on a day when they aren't available, or for a talk that they declined.
3. A talk never stays empty if reshuffling eligible speakers could fill it without emptying another.
4. No plan that fills as many talks keeps more invitations. Of the plans that fill and keep as many, we get one with the best total of scores less institute costs.
5. Each further talk for one institute costs more than the one before.
6. A past talk never counts against me more as it gets older.
7. A backup has no talk of their own, so they're free to step in.
8. A talk's backups are its best replacements, each listed once, and as many as the policy and the free members allow.
9. The report's names, points and counts are those of the plan.
10. No plan weighs one institute's head count against another's count of listed members.
11. A nomination that's ruled out by the member's topics, dates or decline, or by notice for a talk that hasn't started, is listed once with its true reason, and no other is listed.
12. If my invitation stands, I still have a talk.
13. A talk that has been given never changes hands, and its speaker gets no other.
14. If a plan's speakers are all invited, and the only news is that one declines, their first backup, if they have one, gets that talk, even in a tie, and no other speaker changes.
15. In a season with any invitation, every talk whose speaker isn't its invited member is listed once, with its true reason, and no other is listed.
16. A season with no invitations, declines or need for notice, in which no talk has started, gets the plan that it got before there were any, ties included.
17. I'm never asked for a talk, even as a backup, at shorter notice than I need. Keeping the talk that I'm already invited to isn't being asked again.
18. A season in which nobody needs notice and no talk has started gets the answer that it got before anyone could, ties included.
19. I'm never newly asked, even as a backup, for a talk that has started. It has if its first day is before `as_of`.
20. A season in which no talk has started gets the plan that it got before talks could be missed, ties included.

## Other rules
- Head counts are given for every institute or for none, even for an institute with no listed members. A count of 0 is given, and `null` isn't. With none, the listed members are counted.
- A season with only some head counts is refused, by naming the first institute without one and the first with one. Any other mistake is named ahead of that. Being too large isn't such a mistake, since it's only found by planning.
- A nomination adds points, and isn't required.
- A nomination can't be used if the member lacks the talk's topic, isn't available on all of its days, has declined it, or needs more notice. `declined` replaces any other reason, and `notice` is given only if there's no other and the talk hasn't started. Such a nomination doesn't refuse the season or change its plan. The report lists it, even if the member has another talk, or has given one, or the talk is empty, in the season's order of talks and then of members. A nominee who could give the talk and wasn't chosen isn't listed, and nor is one who's only kept from it because it has started, or they've given another.
- A decline is for that talk alone, whether or not the member was invited to it. Listing it twice changes nothing.
- Notice is counted from `as_of` to the talk's first day, and exactly enough will do. A member who needs 0 days can be asked on that day itself. Notice changes no score.
- Notice never undoes an invitation, even if the talk is brought forward. An invited member needs none for that talk, and their nomination for it isn't listed under `notice`. They need their full notice to be moved to another, even one on the same days.
- An invitation stands if its member has the topic and dates, and hasn't declined, whatever notice they need. Otherwise it lapses, and both talk and member are free, unless the talk has started. It's kept only if that member gives that talk, so a speaker who's moved doesn't count as kept.
- A lapsed invitation still counts as one: in the report's first line, in making a season one with invitations, and toward a member's two.
- A member with two invitations is refused. If there are several, the one named is the one whose second talk comes first.
- A started talk that its invited member declined is missed, even if they lack its topic or dates too. If they lack either and haven't declined, the season is refused, by naming the first such talk. An unknown name or a second invitation is named ahead of that.
- A new `as_of` is news for rule 14, since it fades past talks, shortens notice and draws new lots. So is a new talk or member.
- If a speaker declines and has no backup, others may be moved to fill that talk, unless it has started.
- A member is known by name, with no id. The committee keeps one spelling for each person.
- One member may be a backup for several talks, even the first backup.
- The default weights in README.md are the settled ones, and so is the rounding of institute costs.
- Ties are settled by a lot that's drawn from each name and `as_of`. The same season always gives the same plan, whatever the order of its lists.
- Fair shares divide the talks that can be filled, not all that are offered, and are rounded to hundredths. They look at this season only: past talks count against the member, not the institute.
- An institute's cost never keeps a talk empty, and neither does a negative score.
- A past talk's weight falls in a straight line between one halving and the next. One that's dated after `as_of` counts in full.
- Points are whole numbers, so a fraction of a point for service is dropped. An institute's cost is rounded too, so with a very small `institute_step`, shares that differ by less than a talk may cost the same.
- Periods of availability that touch or overlap join up. A member with none is never chosen.
- A date that's listed twice among a member's past talks counts as two talks.
- Backups are ranked by the total that the plan would have if they replaced the speaker, so their institute's cost counts too, and their points may be out of order. An empty talk has none, since any backup would have filled it.
- Two names of one kind that differ only in case, spacing, invisible characters, the style of a hyphen or an apostrophe, or how a letter is encoded are refused as duplicates. The Turkish ı and İ count as i. Namesakes have to be told apart in their names.
- A space between two letters or digits does count, so "Li Na" isn't "Lina", except in Chinese, Japanese and Korean script. Any other difference makes another person too, such as an initial, a dropped accent or hyphen, a raised or lowered character, or a look-alike letter of another alphabet.
- A topic, institute, talk or invited member has to be spelled exactly as it's declared. An unknown name or field is refused, and so are a name of just spaces and invisible characters, and a head count below the institute's listed members.
- A season whose scores, or whose institute costs, are 2^32 points or more apart is refused.
