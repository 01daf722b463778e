# Notes

## Rules that must always hold
1. No talk has two speakers, and no member gets two talks.
2. Nobody is asked to speak, even as a backup, outside their topics, on a day when they aren't available, for a talk that they declined or that has started, or at shorter notice than they need. Keeping the talk that they're invited to isn't being asked again.
3. A talk never stays empty if reshuffling eligible speakers could fill it without emptying another. Of the plans that fill as many talks, none keeps more invitations, and of those that keep as many, none has a higher total of scores less institute costs.
4. A member whose invitation stands has a talk. If that talk has been given, it never changes hands, and they get no other.
5. Each further talk for one institute costs more than the one before.
6. No plan weighs one institute's head count against another's count of listed members.
7. A past talk never counts against a member more as it gets older.
8. A talk's backups have no talk of their own. They're its best replacements, each listed once, and as many as the policy and the free members allow.
9. If a plan's speakers are all invited, and the only news is that one declines, their first backup, if they have one, gets that talk, even in a tie, and no other speaker changes.
10. The report's names, points and counts are those of the plan.
11. The report lists each of these once, with its true reason, and no others: a nomination that's ruled out by topic, dates or a decline, or by notice for a talk that hasn't started; and, in a season with any invitation, a talk whose speaker isn't its invited member.

## Other rules
These are the ones that neither SPEC.md nor README.md gives.

### Scores, shares and ties
- The default weights are the settled ones, and so is the rounding of institute costs.
- A fraction of a point for service is dropped. With a very small `institute_step`, shares that differ by less than a talk may cost the same.
- A past talk's weight falls in a straight line between one halving and the next. A date that's listed twice counts as two talks.
- Fair shares look at this season only, so past talks count against the member, and not the institute.
- A lot is drawn from each name and `as_of`, so the same season always gives the same plan, whatever the order of its lists.

### Who is asked
- Periods of availability that touch or overlap join up. A member with none is never chosen.
- A decline is for that talk alone, whether or not the member was invited to it. Listing it twice changes nothing.
- One member may be a backup for several talks, even the first backup. An empty talk has none, since any backup would have filled it.
- If a speaker declines and has no backup, others may be moved to fill that talk, unless it has started.
- An invited member needs their full notice to be moved even to a talk on the same days.

### The report
- The reason `declined` replaces any other, for a nomination or an invitation.
- An unusable nomination is listed even if the member has another talk, or has given one, or the talk is empty. An invited member's nomination for their own talk is never listed under `notice`.
- A speaker who's moved doesn't count as a kept invitation.
- A lapsed invitation still counts as one: in the report's first line, in making a season one with invitations, and toward a member's two.

### Refusals
- A topic, institute, talk or invited member has to be spelled exactly as it's declared. An unknown field is refused, and so is a name of just spaces and invisible characters.
- Two names of one kind that differ only in case, spacing, invisible characters, the style of a hyphen or an apostrophe, or how a letter is encoded are refused as duplicates. The Turkish ı and İ count as i. Namesakes have to be told apart in their names.
- A space between two letters or digits does count, so "Li Na" isn't "Lina", except in Chinese, Japanese and Korean script. Any other difference makes another person too, such as a dropped hyphen, a raised or lowered character, or a look-alike letter of another alphabet.
- If several members have two invitations, the one named is the one whose second talk comes first.
- If several started talks would refuse the season, the first is named. An unknown name or a second invitation is named ahead of that.
- A head count of 0 is given, and `null` isn't. Even an institute with no listed members needs one if the others have them. If only some do, the refusal names the first institute without one and the first with one, and any other mistake is named ahead of that.
- A season whose scores, or whose institute costs, are 2^32 points or more apart is refused as too large. That's found by planning, so any mistake is named ahead of it.
