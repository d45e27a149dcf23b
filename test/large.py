#!/usr/bin/env python3
"""Runs the built program on a large store, and kills it with SIGKILL while it writes.

The page file is checked by a reader of its own here, which shares no code with the program.
"""
import os
import random
import re
import resource
import struct
import subprocess
import time

PROGRAM = os.environ["PROGRAM"]
PAGE = 4096
RECORDS = 200_000


def run(*arguments, script=b"", expect=0, max_file_size=None):
    def limit_files():
        if max_file_size is not None:
            resource.setrlimit(resource.RLIMIT_FSIZE, (max_file_size, max_file_size))

    command = [PROGRAM, "db", *arguments]
    result = subprocess.run(command, input=script, capture_output=True, preexec_fn=limit_files)
    assert result.returncode == expect, (arguments, result.returncode, result.stderr)
    return result.stdout


def leaf_records(page):
    layout = page[0]
    if layout == 3:
        level, count, prefix_size = struct.unpack_from("<HHH", page, 1)
        prefix, at, sizes = page[7:7 + prefix_size], 7 + prefix_size, "<BH"
    else:
        prefix, at, sizes = (b"", 64, "<II") if layout == 1 else (b"", 32, "<HH")
        level, count = struct.unpack_from(sizes, page, 1)

    for _ in range(count if level == 0 else 0):
        key_size, value_size = struct.unpack_from(sizes, page, at)
        key_at = at + struct.calcsize(sizes)
        value_at = key_at + key_size
        at = value_at + value_size
        yield prefix + page[key_at:value_at], page[value_at:at]


def read_file():
    """Returns the count for each layout and the records, from every page, linked to or not."""
    counts, records = [0, 0, 0], []
    with open("db/pages", "rb") as file:
        file.seek(PAGE)
        while page := file.read(PAGE):
            if page[0] != 255:
                counts[page[0] - 1] += 1
                records.extend(leaf_records(page))
    assert len(dict(records)) == len(records)
    return counts, dict(records)


def check_store():
    """Checks the counts as a kill left them, and returns the records."""
    counts = [int(n) for n in re.findall(rb"layout \d: (\d+)", run("status"))]
    for release in (1, 2, 3):
        run("-r", str(release), "check", expect=3 if any(counts[release:]) else 0)

    run("run")  # An empty script finishes the commit in the journal, if there is one.
    found, records = read_file()
    assert found == counts, (found, counts)
    return records


def file_sizes():
    return {entry.name: entry.stat().st_size for entry in os.scandir("db")}


def puts(records):
    return b"".join(b"put %s %s\n" % record for record in records.items())


def kill_while_writing(arguments, script, delay):
    """Kills a command `delay` seconds after its first journal appears. Returns its output."""
    with open("script", "wb") as file:
        file.write(script)
    with open("script", "rb") as file:
        process = subprocess.Popen([PROGRAM, "db", *arguments], stdin=file, stdout=subprocess.PIPE)
    while process.poll() is None and not os.path.exists("db/journal"):
        pass
    time.sleep(delay)
    process.kill()
    output = process.communicate()[0]
    assert process.returncode in (0, -9), process.returncode
    return output


rng = random.Random(1)
keys = [b"user:%09d:post" % n for n in range(RECORDS)]
rng.shuffle(keys)
model = {key: b"v" * rng.randrange(300) for key in keys}

run("create")
run("-r", "1", "run", script=puts(model))
assert check_store() == model

# Each commit that was reported survives, and the one after it is whole or absent.
for turn in range(4):
    commits = [{key: b"%d.%d" % (turn, n) * 30 for key in rng.sample(keys, 500)} for n in range(20)]
    script = b"commit\n".join(map(puts, commits))
    release = "2" if turn < 2 else "3"
    reported = kill_while_writing(["-r", release, "run"], script, 0.01 * turn).count(b"\n")
    for commit in commits[:reported]:
        model.update(commit)
    records = check_store()
    if records != model:
        model.update(commits[reported])
    assert records == model

# With every page in layout 3, a downgrade takes several batches.
run("run", script=puts(model) + puts({b"photo": b"p" * 3995}))
assert b"too large: photo has 4000 bytes" in run("downgrade", "1", expect=1)
run("delete", "photo")

run("--kill-at", "3000", "downgrade", "1", expect=137)
run("-r", "1", "status", expect=3)
assert check_store() == model
for turn in range(3):
    kill_while_writing(["downgrade", "1"], b"", 0.004 * turn)
    assert check_store() == model

run("downgrade", "1")
assert check_store() == model
assert run("-r", "1", "scan") == b"".join(b"%s %s\n" % record for record in sorted(model.items()))

# A trial of release 3, on a store that starts with every page in layout 3 again.
run("run", script=puts(model))
newer = read_file()[0][2]
assert run("hold", "1") == b"held for release 1, with %d pages still to convert\n" % newer
for turn in range(4):
    edits = {key: b"%d" % turn * 300 for key in rng.sample(keys, 1000)}
    kill_while_writing(["run"], puts(edits), 0.005 * turn)
    records = check_store()
    if records != model:
        model.update(edits)
    assert records == model

    counts = read_file()[0]
    assert counts[1] == 0 and counts[2] <= newer, (counts, newer)
    newer = counts[2]

run("downgrade", "2")
run("put", "photo", "p" * 996, expect=2)
run("run", script=b"".join(b"delete %s\n" % key for key in keys[::2]))
for key in keys[::2]:
    del model[key]
assert check_store() == model
assert run("-r", "1", "status").endswith(b"hold: release 1\n")

# A clear that's killed leaves every record or none, and the next write gives back the room.
run("--kill-at", "1", "clear", expect=137)
assert check_store() == model
kill_while_writing(["clear"], b"", 0)
assert check_store() == {} and file_sizes() == {"pages": PAGE}

run("run", script=puts(model))
assert run("clear") == b"cleared %d records\n" % len(model)
assert file_sizes() == {"pages": PAGE} and check_store() == {}
assert run("-r", "1", "status").endswith(b"hold: release 1\n")

# A clear needs no room for a commit that's stuck in the journal, and counts its records.
run("run", script=puts(model))
more = {b"more:%d" % n: b"v" * 100 for n in range(20_000)}
run("run", script=puts(more), expect=5, max_file_size=file_sizes()["pages"] + 2 * PAGE)
assert run("clear", max_file_size=PAGE + 8) == b"cleared %d records\n" % (len(model) + len(more))
assert file_sizes() == {"pages": PAGE} and check_store() == {}
