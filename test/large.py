#!/usr/bin/env python3
# Plans a season of real size and one ten times larger with the built program, plans each again
# in mid-season, with and without notice, and once more when most talks have started. It checks the
# rules on what it prints. To time another size, pass the numbers of talks and members.
import collections
import datetime
import json
import os
import random
import re
import subprocess
import sys
import time


def date(day):
    return str(datetime.date(2027, 3, 1) + datetime.timedelta(day))


def period(first, length):
    return {"from": date(first), "to": date(first + length)}


def make_season(talk_count, member_count):
    rng = random.Random(talk_count)
    topics = [f"topic {n}" for n in range(8)]
    institutes = [f"institute {n}" for n in range(member_count // 10 + 1)]
    talks = [
        {"name": f"talk {n}", "topic": rng.choice(topics), "dates": period(rng.randrange(180), 4)}
        for n in range(talk_count)
    ]
    members = [
        {
            "name": f"member {n}",
            "institute": institutes[int(len(institutes) * rng.random() ** 2)],
            "stage": rng.choice(["student", "postdoc", "senior"]),
            # Few know the first topic, so some of its talks stay empty.
            "topics": rng.sample(topics if n % 50 == 0 else topics[1:], 2),
            "available": [period(rng.randrange(-30, 180), rng.randrange(90)) for _ in range(3)],
            "nominated_for": [rng.choice(talks)["name"]],
            "service_months": rng.randrange(48) / 2,
            "job_hunting": rng.random() < 0.15,
            "past_talks": [date(-rng.randrange(2000)) for _ in range(rng.randrange(4))],
        }
        for n in range(member_count)
    ]
    return {
        "as_of": date(0),
        "topics": topics,
        "institutes": [{"name": name} for name in institutes],
        "talks": talks,
        "members": members,
    }


def days_of(dates):
    first, last = (datetime.date.fromisoformat(dates[end]).toordinal() for end in ("from", "to"))
    return set(range(first, last + 1))


def add_news(season, plan):
    """Invites the plan's speakers, and moves on ten days, in which some decline and talks are added."""
    rng = random.Random(1)
    season["as_of"] = date(10)
    members = {member["name"]: member for member in season["members"]}
    talks = []
    for talk, slot in zip(season["talks"], plan["talks"]):
        if slot["speaker"]:
            talk["invited"] = slot["speaker"]["name"]
            if not has_started(season, talk) and rng.random() < 0.2:
                members[talk["invited"]]["declined"] = [talk["name"]]
        talks.append(talk)
        if rng.random() < 0.2:
            talks.append({"name": f"another {talk['name']}", "topic": talk["topic"], "dates": period(rng.randrange(10, 180), 4)})
    season["talks"] = talks


def add_notice(season):
    rng = random.Random(2)
    for member in season["members"]:
        member["notice_days"] = rng.choice([0, 0, 14, 42, 90, 65535])


def has_started(season, talk):
    return talk["dates"]["from"] < season["as_of"]


def is_too_soon(season, member, talk):
    needed = member.get("notice_days", 0)
    if not needed or talk.get("invited") == member["name"]:
        return False
    return (datetime.date.fromisoformat(talk["dates"]["from"]) - datetime.date.fromisoformat(season["as_of"])).days < needed


def reason_against(member, talk):
    if talk["name"] in member.get("declined", []):
        return "declined"
    free = set().union(*map(days_of, member["available"]))
    lacks = {"topic": talk["topic"] not in member["topics"], "dates": not days_of(talk["dates"]) <= free}
    return " and ".join(word for word in lacks if lacks[word])


def eligible_names(season):
    """For each talk, the names of the members who may be its speaker or a backup."""
    free = {member["name"]: set().union(*map(days_of, member["available"])) for member in season["members"]}
    needed = {talk["name"]: days_of(talk["dates"]) for talk in season["talks"]}
    by_name = {member["name"]: member for member in season["members"]}

    def can_give(member, talk):
        return (
            talk["topic"] in member["topics"]
            and needed[talk["name"]] <= free[member["name"]]
            and talk["name"] not in member.get("declined", [])
        )

    have_spoken = {
        talk["invited"]
        for talk in season["talks"]
        if has_started(season, talk) and "invited" in talk and can_give(by_name[talk["invited"]], talk)
    }

    def is_eligible(member, talk):
        if not can_give(member, talk) or is_too_soon(season, member, talk):
            return False
        if has_started(season, talk):
            return talk.get("invited") == member["name"]
        return member["name"] not in have_spoken

    return [{name for name, member in by_name.items() if is_eligible(member, talk)} for talk in season["talks"]]


def check(season, plan):
    eligible = eligible_names(season)
    slots = plan["talks"]
    assert [slot["talk"] for slot in slots] == [talk["name"] for talk in season["talks"]]
    talk_of = {slot["speaker"]["name"]: index for index, slot in enumerate(slots) if slot["speaker"]}
    empty = [index for index, slot in enumerate(slots) if not slot["speaker"]]
    assert len(talk_of) + len(empty) == len(slots), "someone speaks twice"
    assert all(name in eligible[index] for name, index in talk_of.items())
    homes = {member["name"]: member["institute"] for member in season["members"]}
    held = collections.Counter(homes[name] for name in talk_of)
    assert [(row["institute"], row["talks"]) for row in plan["institutes"]] == [
        (institute["name"], held[institute["name"]]) for institute in season["institutes"]
    ]
    for slot, names in zip(slots, eligible):
        free = names - talk_of.keys()
        backups = {backup["name"] for backup in slot["backups"]}
        assert backups <= free and len(backups) == min(2, len(free))

    # No chain of moves from an empty talk ends at a free member.
    waiting, seen = list(empty), set()
    while waiting:
        for name in eligible[waiting.pop()] - seen:
            assert name in talk_of, "a reshuffle could fill an empty talk"
            seen.add(name)
            waiting.append(talk_of[name])

    return len(talk_of)


def check_nominations(season, plan):
    talks = {talk["name"]: (at, talk) for at, talk in enumerate(season["talks"])}
    found = {}
    for who, member in enumerate(season["members"]):
        for name in member["nominated_for"]:
            at, talk = talks[name]
            lacks_notice = not has_started(season, talk) and is_too_soon(season, member, talk)
            if reason := reason_against(member, talk) or (lacks_notice and "notice"):
                found[at, who] = {"member": member["name"], "talk": name, "reason": reason}

    assert plan["unusable_nominations"] == [found[key] for key in sorted(found)]


def check_changes(season, plan):
    """Returns how many invitations were kept, and how many there are."""
    members = {member["name"]: member for member in season["members"]}
    speakers = [slot["speaker"] and slot["speaker"]["name"] for slot in plan["talks"]]
    changes, kept, invitations = [], 0, 0
    for talk, now in zip(season["talks"], speakers):
        was = talk.get("invited")
        why = (reason_against(members[was], talk) or "moved") if was else "new"
        assert why != "moved" or was in speakers, "a standing invitation left its member with no talk"
        if was != now:
            changes.append({"talk": talk["name"], "was": was, "now": now, "why": why})
        invitations += bool(was)
        kept += bool(was) and was == now

    assert plan["changes"] == (changes if invitations else [])
    return kept, invitations


# The tables that the committee reads have to say what the JSON does, cell for cell.
def check_tables(season, plan, kept, invitations, printed):
    summary, talks, institutes, *changes, nominations = (
        [re.split(" {2,}", line) for line in part.splitlines()] for part in printed.split("\n\n")
    )
    slots = plan["talks"]
    filled = f"Filled {sum(1 for slot in slots if slot['speaker']):,} of {len(slots):,} talks."
    assert summary == [[f"{filled} Kept {kept:,} of {invitations:,} invitations." if invitations else filled]]
    assert talks[1:] == [[slot["talk"], slot["dates"]["from"], *speaker_cells(season, slot)] for slot in slots]
    assert [[name, *map(float, numbers)] for name, *numbers in institutes[1:]] == [
        [row[field] for field in ("institute", "membership", "fair_share", "talks", "difference")]
        for row in plan["institutes"]
    ]
    changed = [[row["talk"], row["was"] or "-", row["now"] or "-", row["why"]] for row in plan["changes"]]
    assert [table[1:] for table in changes] == ([changed] if changed else [])
    assert nominations[1:] == [[row["member"], row["talk"], row["reason"]] for row in plan["unusable_nominations"]]


def speaker_cells(season, slot):
    speaker = slot["speaker"]
    if not speaker:
        return ["(missed)" if has_started(season, slot) else "(empty)"]
    backups = "; ".join(backup["name"] for backup in slot["backups"])
    return [speaker["name"], speaker["institute"], str(speaker["points"]), backups or "-"]


def plan_and_check(season):
    text = json.dumps(season).encode()
    start = time.monotonic()
    output = subprocess.check_output([os.environ["PROGRAM"], "--json"], input=text)
    seconds = time.monotonic() - start
    plan = json.loads(output)
    filled = check(season, plan)
    check_nominations(season, plan)
    kept, invitations = check_changes(season, plan)
    check_tables(season, plan, kept, invitations, subprocess.check_output([os.environ["PROGRAM"]], input=text).decode())
    print(
        f"filled {filled} of {len(season['talks'])} talks from {len(season['members'])} members, "
        f"and kept {kept} of {invitations} invitations, in {seconds:.2f} s"
    )
    return plan


sizes = [tuple(map(int, sys.argv[1:]))] if sys.argv[1:] else [(40, 400), (400, 4000)]
for talk_count, member_count in sizes:
    season = make_season(talk_count, member_count)
    add_news(season, plan_and_check(season))
    plan_and_check(season)
    add_notice(season)
    plan_and_check(season)
    season["as_of"] = date(120)
    plan_and_check(season)
