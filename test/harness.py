"""What the scripts share: building a brief, and running and timing the built program on it."""
import json
import os
import resource
import subprocess
from dataclasses import dataclass
from functools import cached_property

# The example meeting's discomfort for each hour of a weekday.
WEEKDAY = [8, 9, 10, 10, 10, 8, 5, 2, 1, 0, 0, 0, 0, 0, 0, 0, 0, 0, 1, 1, 2, 3, 4, 6]

# The most CPU time that a large meeting may take.
MAX_SECONDS = 10


def session(title, **fields):
    return {"title": title, "minutes": 60, "speakers": [], "audience": {"Here": 10}, **fields}


def talks(count, **fields):
    return [session(f"Talk {n}", **fields) for n in range(count)]


def course(name, count):
    """Each session is after the one before it."""
    return [session(f"{name} {n}", after=[f"{name} {n - 1}"] if n else []) for n in range(count)]


def offset_text(minutes):
    return ("-" if minutes < 0 else "+") + "%02d:%02d" % divmod(abs(minutes), 60)


def place(region, offset_minutes, **fields):
    return {"region": region, "offset": offset_text(offset_minutes), "weekend": [], **fields}


def speaker(place_name):
    return {"place": place_name, "awake": "07:00-23:00", "min_rest_minutes": 660}


def brief(sessions, hours, tracks, every=60, start="2027-06-07T09:00", places=None, **fields):
    """Returns a brief with one slot, and the regions that its places name. `fields` replace its own."""
    places = places or {"Here": place("World", 0)}
    return {
        "discomfort": {"weekday": WEEKDAY, "weekend": WEEKDAY},
        "regions": {each["region"]: {} for each in places.values()},
        "places": places,
        "speakers": {},
        "sessions": sessions,
        "slots": [{"start": f"{start}:00Z", "minutes": round(hours * 60), "every": every}],
        "tracks": tracks,
        **fields,
    }


@dataclass
class Run:
    output: str
    seconds: float  # This is CPU time, since the scripts run side by side.

    @cached_property
    def plan(self):
        return json.loads(self.output)

    @cached_property
    def held(self):
        """The program's entries, by title."""
        return {entry["title"]: entry for entry in self.plan["program"]}


def run(given, effort=None, max_seconds=None, as_json=True):
    """Plans a brief, and checks that the exit code says whether every session is held."""
    options = (["--json"] if as_json else []) + ([] if effort is None else ["--effort", str(effort)])
    command = [os.environ["PROGRAM"], *options, "-"]
    before = resource.getrusage(resource.RUSAGE_CHILDREN).ru_utime
    done = subprocess.run(command, input=json.dumps(given), text=True, capture_output=True, timeout=120)
    result = Run(done.stdout, resource.getrusage(resource.RUSAGE_CHILDREN).ru_utime - before)
    assert not done.stderr, done.stderr
    is_whole = len(result.held) == len(given["sessions"]) if as_json else "Not placed" not in done.stdout
    assert done.returncode == (0 if is_whole else 1), done.returncode
    assert max_seconds is None or result.seconds <= max_seconds, f"it took {result.seconds:.1f} s"
    return result


def run_in_full(given, **options):
    """The same, for a brief whose sessions all have to be held."""
    result = run(given, **options)
    assert len(result.held) == len(given["sessions"]), result.plan["unplaced"]
    return result


def expect_no_slower(max_seconds, timed_run):
    """A busy machine can slow any one run, so this only fails if it's slow three times."""
    times = []
    while not times or times[-1] > max_seconds:
        assert len(times) < 3, f"it took {times} s, and may take {max_seconds:.1f} s"
        times.append(timed_run().seconds)
