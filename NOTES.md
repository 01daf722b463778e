# Notes

## Open questions about the spec
- **Does a speaker have to be nominated?** The spec only bars people by topic and date, so here a nomination adds points, and anyone eligible may be chosen without one.
- **What is an institute's membership?** It may be more than its hopeful members, so the committee can give a head count. Without one, the members listed are counted.
- **May one member be a backup for several talks?** Here yes, so that each talk lists its best stand-ins. If two of those speakers withdraw, the member can still take only one of the talks.
- **How much does each factor weigh?** The spec gives no numbers. The defaults are a guess, and the committee can change each one.

## Rules that must always hold
1. No talk has two speakers, and no member gets two talks.
2. Nobody is asked to speak, even as a backup, outside their topics or on a day when they aren't available.
3. A talk never stays empty if reshuffling eligible speakers could fill it without emptying another.
4. Of the plans that fill the most talks, we get one with the best total of scores less institute costs.
5. Each further talk for one institute costs more than the one before.
6. A past talk never counts against me more as it gets older.
7. A backup has no talk of their own, so they're free to step in.
