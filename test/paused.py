#!/usr/bin/env python3
"""Leaves the built program's output unread, as a pager does, and checks that other runs go on."""
import json
import os
import select
import subprocess

LONG_AGO = (1_500_000_000, 1_500_000_000)
PATIENCE = 30  # seconds


def command(archive, *words):
    return [os.environ["PROGRAM"], f"{archive}/fast", f"{archive}/slow", *words]


def run(archive, *words):
    done = subprocess.run(command(archive, *words), capture_output=True, timeout=PATIENCE)
    assert done.returncode == 0, done
    return done.stdout.decode()


def set_marks(archive, percent):
    with open(f"{archive}/fast/.shelve/policy.json", "w") as policy:
        json.dump({"high": percent, "low": percent, "min_bytes": 5000}, policy)


def new_archive(archive, idle):
    """Has these idle episodes, and stored.mxf in storage. A sweep moves all that it may."""
    os.makedirs(f"{archive}/fast/news")
    os.makedirs(f"{archive}/slow")
    run(archive, "init")
    set_marks(archive, 0)
    for name in idle + ["stored.mxf"]:
        with open(f"{archive}/fast/{name}", "wb") as file:
            file.write(os.urandom(9000))
        os.utime(f"{archive}/fast/{name}", LONG_AGO)
    run(archive, "store", f"{archive}/fast/stored.mxf")


def unread_listing():
    names = [f"news/evening-bulletin-of-2020-{number:04}.mxf" for number in range(2000)]
    new_archive("listing", names)
    with subprocess.Popen(command("listing", "sweep", "--dry-run"), stdout=subprocess.PIPE) as dry:
        select.select([dry.stdout], [], [], PATIENCE)
        run("listing", "store", f"listing/fast/{names[0]}")

        os.mkdir("listing/fast/air")
        run("listing", "hold", "listing/fast/air", "--forever")
        os.rename("listing/fast/stored.mxf", "listing/fast/air/stored.mxf")
        set_marks("listing", 100)
        assert run("listing", "sweep").startswith("recalled air/stored.mxf")

        assert dry.poll() is None
        assert dry.stdout.read().count(b"would store") == 2000


def unread_holds():
    """The names are long, so that a few hundred lines fill a pipe."""
    names = [f"news/{number:0250}" for number in range(300)]
    new_archive("holds", names)
    paths = [f"holds/fast/{name}" for name in names]
    for words in [["hold", *paths, "--forever"], ["release", *paths]]:
        with subprocess.Popen(command("holds", *words), stdout=subprocess.PIPE) as paused:
            select.select([paused.stdout], [], [], PATIENCE)
            for _ in names:
                run("holds", "recall", "holds/fast/stored.mxf")
            assert len(paused.stdout.readlines()) == len(names)


unread_listing()
unread_holds()
