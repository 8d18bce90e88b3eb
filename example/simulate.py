"""Writes a made-up survey of three months: python3 simulate.py FOLDER [--solid | --faint] [--seed N]

Unless it's --solid, the pyramid has a chamber 8 to 14 degrees east and 4 to 8 degrees north. With
--faint, that's a broad one of +4% instead, 0 to 18 degrees east and from 8 south to 10 north.
In any case, the detectors misbehave. One run loses half its tracks for three days, another has a
noisy direction for a while, and a few tracks are logged while a detector is off.
"""
import itertools
import math
import random
import sys
from datetime import datetime, timedelta
from pathlib import Path

BIN = 2
FIRST_DAY = datetime(2026, 3, 1)
SETUPS = {"upright": (0, 0), "leaning": (60, 15)}  # azimuth and tilt
RUNS = [  # name, setup, roll and the days that it worked
    ("march", "upright", 0, [(0, 12), (15, 30)]),
    ("april", "upright", 90, [(31, 60)]),
    ("may", "upright", 0, [(61, 70), (71, 90)]),
    ("side-1", "leaning", 0, [(0, 40)]),
    ("side-2", "leaning", 180, [(45, 90)]),
]


def detector_angles(east, north, azimuth, tilt, roll):
    a, t, r = (math.radians(angle) for angle in (azimuth, tilt, roll))
    e, n = math.tan(math.radians(east)), math.tan(math.radians(north))
    right = e * math.cos(a) - n * math.sin(a)
    level = e * math.sin(a) + n * math.cos(a)
    ahead = level * math.cos(t) - math.sin(t)
    along = level * math.sin(t) + math.cos(t)
    x = right * math.cos(r) - ahead * math.sin(r)
    y = right * math.sin(r) + ahead * math.cos(r)
    return math.degrees(math.atan2(x, along)), math.degrees(math.atan2(y, along))


def solid_rates(setup):
    """Tracks per hour for each bin within 25 degrees of the axis, by its southwest corner."""
    rates = {}
    for east, north in itertools.product(range(-50, 50, BIN), repeat=2):
        off_axis = math.hypot(*detector_angles(east + BIN / 2, north + BIN / 2, *SETUPS[setup], 0))
        if off_axis < 25:
            rates[east, north] = round(0.2 * math.cos(math.radians(2 * off_axis)) ** 2, 5)
    return rates


def timestamp(day):
    return (FIRST_DAY + timedelta(days=day)).isoformat(timespec="seconds") + "Z"


def arrival_days(start, end, per_hour):
    day = start
    while (day := day + random.expovariate(24 * per_hour)) < end:
        yield day


def track_rows(is_solid, is_faint):
    for name, setup, roll, periods in RUNS:
        rates = solid_rates(setup)
        for east, north in rates:
            if not is_solid and not is_faint and 8 <= east < 14 and 4 <= north < 8:
                rates[east, north] *= 1.25
            if is_faint and 0 <= east < 18 and -8 <= north < 10:
                rates[east, north] *= 1.04
        corners, totals = list(rates), list(itertools.accumulate(rates.values()))
        for start, end in periods:
            for day in arrival_days(start, end + 0.01, totals[-1]):
                if name == "april" and 40 <= day < 43 and random.random() < 0.5:
                    continue
                [corner] = random.choices(corners, cum_weights=totals)
                east, north = (edge + BIN * random.random() for edge in corner)
                x, y = detector_angles(east, north, *SETUPS[setup], roll)
                yield f"{name},{timestamp(day)},{x:.3f},{y:.3f}"
    for day in arrival_days(75, 85, 0.7):
        yield f"may,{timestamp(day)},-11,-7"


def write(path, header, rows):
    path.write_text("\n".join([header, *rows]) + "\n")


def main():
    random.seed(int(sys.argv[sys.argv.index("--seed") + 1]) if "--seed" in sys.argv else 1)
    folder = Path(sys.argv[1])
    folder.mkdir(parents=True, exist_ok=True)
    write(folder / "rates.csv", "setup,east_from,east_to,north_from,north_to,per_hour", [
        f"{setup},{east},{east + BIN},{north},{north + BIN},{rate}"
        for setup in SETUPS for (east, north), rate in solid_rates(setup).items()])
    write(folder / "runs.csv", "run,setup,azimuth,tilt,roll", [
        f"{name},{setup},{SETUPS[setup][0]},{SETUPS[setup][1]},{roll}"
        for name, setup, roll, _ in RUNS])
    write(folder / "working.csv", "run,start,end", [
        f"{name},{timestamp(start)},{timestamp(end)}"
        for name, _, _, periods in RUNS for start, end in periods])
    write(folder / "tracks.csv", "run,time,x_angle,y_angle",
          track_rows("--solid" in sys.argv, "--faint" in sys.argv))


main()
