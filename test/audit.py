#!/usr/bin/env python3
"""Runs the built program on a large plan, and audits its files with Python's own time zones."""
import csv, os, random, re, subprocess, sys
from bisect import bisect, bisect_left
from collections import Counter
from datetime import date, datetime, time, timedelta, timezone
from zoneinfo import ZoneInfo

WORKERS, YEARS = map(int, sys.argv[1:] or (300, 3))
ZONE = ZoneInfo("America/New_York")
FIRST, LAST = date(2027, 1, 1), date(2026 + YEARS, 12, 31)
HOUR = timedelta(hours=1)
SHIFTS = {"E": (6, 14), "L": (14, 22), "N": (22, 6), "D": (7, 19), "M": (19, 7)}
PATTERNS = {
    "two": ["EEEEE--", "LLLLL--"],
    "three": ["EEEEE--", "NNNN---", "LLLLL--"],
    "continental": ["EELLNN-", "--EELLN", "N---EEL", "LNN---E", "ELLNN--"],
    "twelves": ["DDDD", "----", "MMMM", "----"],
}


def write_plan():
    rng = random.Random(1)
    lines = [f"zone {ZONE.key}", f"period {FIRST} to {LAST}", "limit rest 11h", "limit shifts 6",
             "limit nights 4", "limit rest-after-nights 48h", "limit day-off 35h"]
    for code, (start, end) in SHIFTS.items():
        lines.append(f"{'night' if end < start else 'shift'} {code} {start:02}:00-{end:02}:00 {code}")
    for name, rows in PATTERNS.items():
        lines += [f"pattern {name}"] + ["row " + " ".join(row) for row in rows]
    lines += [f"crew {'ABCDE'[worker % 5]}: w{worker}" for worker in range(WORKERS)]

    day, closed = FIRST, set()
    while day <= LAST:
        name = rng.choice(list(PATTERNS))
        lines.append(f"changeover {day} {name} {' '.join('ABCDE'[:len(PATTERNS[name])])}")
        for worker in rng.sample(range(WORKERS), WORKERS // 10):
            moved = day + timedelta(rng.choice([0, 0, 1, 2]))
            lines.append(f"transfer {moved} w{worker} to {rng.choice('ABCDE')}")
        if rng.random() < 0.2:
            closed.add(day + timedelta(2))
        day += timedelta(rng.randint(3, 40))

    # Each breakdown lasts an hour, and none is in the hours that the clocks skip or repeat.
    breakdowns = [instant(FIRST + timedelta(days), rng.randint(3, 22)) + rng.choice([0, 0.5]) * HOUR
                  for days in range(0, (LAST - FIRST).days, 9)]
    for start in breakdowns:
        times = [f"{at.astimezone(ZONE):%F %R}" for at in (start, start + HOUR)]
        lines.append(f"breakdown {' to '.join(times)}")

    away, overtime, days = set(), {}, (LAST - FIRST).days
    for worker in range(WORKERS):
        for word in ["leave", "sick"] * 2 * YEARS:
            start = rng.randrange(days)
            span = [FIRST + timedelta(start + more) for more in range(rng.randint(1, 9))]
            lines.append(f"{word} {span[0]} to {span[-1]} w{worker}")
            away.update((f"w{worker}", day) for day in span)
        for start in rng.sample(range(days), 12 * YEARS):
            lines.append(f"cover {FIRST + timedelta(start)} {rng.choice(list(SHIFTS))} w{worker}")
        for start in rng.sample(range(days), 12 * YEARS):
            day, length = FIRST + timedelta(start), rng.randint(1, 480)
            lines.append(f"overtime {day} {length // 60}h{length % 60}m w{worker}")
            overtime[f"w{worker}", day] = timedelta(minutes=length)

    with open("plan", "w") as plan:
        plan.write("\n".join(lines + [f"shutdown {day}" for day in closed]))
    return closed, breakdowns, away, overtime


def read(name):
    with open(f"out/{name}", encoding="utf-8-sig") as file:
        return file.read()


def calendar_shifts(worker):
    """Returns (date, code, start, end) for each shift in a worker's iCalendar file."""
    events = re.findall(r"DTSTART:(\w+)Z\nDTEND:(\w+)Z\nSUMMARY:(\w)", read(f"calendars/{worker}.ics"))
    shifts = []
    for start, end, code in events:
        start, end = (datetime.strptime(at + "+0000", "%Y%m%dT%H%M%S%z") for at in (start, end))
        shifts.append((start.astimezone(ZONE).date(), code, start, end))
    return shifts


def read_charts():
    """Returns each worker's (date, mark) pairs, and (worker, month, hours) for each row."""
    charted, hours = {f"w{worker}": [] for worker in range(WORKERS)}, []
    for name in os.listdir("out/charts"):
        year, month = int(name[:4]), int(name[5:7])
        for worker, row in re.findall(r'"worker"><th class="name">(\w+)(.*)', read(f"charts/{name}")):
            marks = re.findall(r"<td[^>]*>([^<]*)", row)
            charted[worker] += [(date(year, month, day), mark)
                                for day, mark in enumerate(marks, 1) if mark.strip("+*»") in SHIFTS]
            hours.append((worker, name[:7], marks[-1]))
    return charted, hours


def instant(day, hour):
    return datetime.combine(day, time(hour), ZONE).astimezone(timezone.utc)


def check_limits(worker, shifts):
    run = shifts[:1]
    for before, after in zip(shifts, shifts[1:]):
        rest = after[2] - before[3]
        leaves_nights = before[1] in "NM" and after[1] not in "NM"
        assert rest >= (48 if leaves_nights else 11) * HOUR, (worker, before, after)
        has_day_off = (after[0] - before[0]).days > 1 and rest >= 35 * HOUR
        run = [after] if has_day_off else run + [after]
        assert len(run) <= 6 and sum(shift[1] in "NM" for shift in run) <= 4, (worker, run)


def shiftcal(*args):
    return subprocess.check_output([os.environ["PROGRAM"], "plan", *args], text=True)


closed, breakdowns, away, overtime = write_plan()
stoppages = sorted(breakdowns + [instant(day, 0) for day in closed])
summary = shiftcal("out")
accepted = set(re.findall(r"  (\S+) (\w+), (\w): accepted", summary))

charted_shifts, charted_hours = read_charts()
minutes, covers, stayed, lengths = Counter(), Counter(), Counter(), set()
outcomes = {(worker, str(day)): "refused, no shift" for worker, day in overtime}
for worker, charted in charted_shifts.items():
    shifts = calendar_shifts(worker)
    assert len(shifts) == len(charted), worker
    check_limits(worker, shifts)
    for (day, code, start, end), on_chart in zip(shifts, sorted(charted)):
        from_hour, to_hour = SHIFTS[code]
        usual_end = instant(day + timedelta(to_hour < from_hour), to_hour)

        # The first breakdown that isn't over by the shift's start ends it, if it comes in time.
        at = bisect(breakdowns, start - HOUR)
        real_end = min([usual_end] + breakdowns[at:at + 1])

        # Overtime runs on from there, until a stoppage of either kind.
        at = bisect_left(stoppages, real_end)
        left = min([real_end + overtime.get((worker, day), timedelta())] + stoppages[at:at + 1])
        if (worker, day) in overtime:
            until = f"until {left.astimezone(ZONE):%R}"
            outcomes[worker, str(day)] = until if left > real_end else "refused, stopped"

        assert instant(day, from_hour) == start < end == left, (worker, day)
        is_cover = (str(day), worker, code) in accepted
        mark = "+" * is_cover + code + "*" * (end < usual_end) + "»" * (end > usual_end)
        assert on_chart == (day, mark), (worker, day)
        assert (worker, day) not in away, (worker, day)
        assert day not in closed and real_end.astimezone(ZONE).date() not in closed, (worker, day)
        minutes[worker, f"{day:%Y-%m}"] += (end - start).seconds // 60
        covers[worker, f"{day:%Y-%m}"] += is_cover
        stayed[worker, f"{day:%Y-%m}"] += (end - real_end).seconds // 60
        lengths.add((real_end - start) // HOUR if real_end == usual_end else "cut")

listed = re.findall(r"  (\S+) (\w+): (.*)", summary)
assert sorted(((worker, day), outcome) for day, worker, outcome in listed) == sorted(outcomes.items())

totals = list(csv.DictReader(read("hours.csv").splitlines()))
assert len(totals) == WORKERS * YEARS * 12
for row in totals:
    assert int(row["minutes"]) == minutes[row["worker"], row["month"]], row
    assert int(row["cover shifts"]) == covers[row["worker"], row["month"]], row
    assert int(row["overtime minutes"]) == stayed[row["worker"], row["month"]], row
assert sum(covers.values()) == len(accepted)

assert len(charted_hours) >= len(totals)
for worker, month, hours in charted_hours:
    assert hours == "%d:%02d" % divmod(minutes[worker, month], 60), (worker, month, hours)

# Whoever is said to be free for the last shift that was covered has no shift and isn't away.
day, _, code = max(accepted)
for worker in re.findall(r"(\w+), crew", shiftcal("--who", code, "--on", day)):
    assert all(str(worked) != day for worked, _ in charted_shifts[worker]), worker
    assert (worker, date.fromisoformat(day)) not in away, worker

# The audit shows little unless the plan had all of these, cut shifts and both kinds of clock change.
for column in ["bridging days", "leave days", "sick days", "cover shifts", "overtime minutes"]:
    assert any(int(row[column]) for row in totals), column
assert {"refused, stopped", "refused, no shift"} <= set(outcomes.values())
assert "cut" in lengths and lengths & {7, 11} and lengths & {9, 13}, lengths
