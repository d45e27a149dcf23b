#!/usr/bin/env python3
"""Runs several copies of the built program at once, with the real system's locks and folders."""
import contextlib
import glob
import os
import shutil
import subprocess
import time

PROGRAM = os.environ["PROGRAM"]


def run(*arguments, script=b""):
    command = [PROGRAM, "db", *arguments]
    return subprocess.run(command, input=script, stdout=subprocess.PIPE, check=True).stdout


@contextlib.contextmanager
def start(*arguments, stdin=None):
    process = subprocess.Popen([PROGRAM, "db", *arguments], stdin=stdin, stdout=subprocess.PIPE)
    try:
        yield process
    finally:
        process.kill()


run("create")
run("run", script=b"".join(b"put ann%d secret\n" % n for n in range(500_000)))

# The scan has the store until its output is read.
with start("scan") as scan:
    scan.stdout.readline()
    assert run("get", "ann1") == b"secret\n"
    with start("clear") as clear:
        time.sleep(2)
        with start("status") as status:
            time.sleep(0.5)
            scan.stdout.read()
            assert clear.stdout.read() == b"cleared 500000 records\n"
            assert status.stdout.readline() == b"records: 0\n"

# The load's reports fill its pipe, so it can't end before its store is replaced.
with open("load", "wb") as file:
    file.write(b"".join(b"put ann%d secret\ncommit\n" % n for n in range(100_000)))

for keeps_folder in [False, True] * 10:
    run("clear")
    with open("load", "rb") as file, start("run", stdin=file) as load:
        load.stdout.readline()
        if keeps_folder:
            while names := glob.glob("db/*"):
                with contextlib.suppress(FileNotFoundError):
                    os.remove(names[0])
        else:
            os.rename("db", "old")

        run("create")
        run("put", "bo", "hi")
        load.stdout.read()
        assert load.wait() == 5
        assert run("scan") == b"bo hi\n" and os.listdir("db") == ["pages"]

    if not keeps_folder:
        shutil.rmtree("old")
