#!/usr/bin/env python3
"""Leaves the built program's output unread, as a pager does, and checks that other runs go on."""
import fcntl
import json
import os
import select
import subprocess
import time
from concurrent.futures import ThreadPoolExecutor

LONG_AGO = (1_500_000_000, 1_500_000_000)
PATIENCE = 30  # seconds


def command(archive, *words):
    return [os.environ["PROGRAM"], f"{archive}/fast", f"{archive}/slow", *words]


def run(archive, *words):
    done = subprocess.run(command(archive, *words), capture_output=True, timeout=PATIENCE)
    assert done.returncode == 0, done
    return done.stdout.decode()


def set_marks(archive, percent):
    with open(f"{archive}/fast/.shelve/policy.json", "w") as policy:
        json.dump({"high": percent, "low": percent, "min_bytes": 5000}, policy)


def new_archive(archive, idle):
    """Has these idle episodes, and stored.mxf in storage. A sweep moves all that it may."""
    os.makedirs(f"{archive}/fast/news")
    os.makedirs(f"{archive}/slow")
    run(archive, "init")
    set_marks(archive, 0)
    for name in idle + ["stored.mxf"]:
        with open(f"{archive}/fast/{name}", "wb") as file:
            file.write(os.urandom(9000))
        os.utime(f"{archive}/fast/{name}", LONG_AGO)
    run(archive, "store", f"{archive}/fast/stored.mxf")


def unread_listing():
    names = [f"news/evening-bulletin-of-2020-{number:04}.mxf" for number in range(2000)]
    new_archive("listing", names)
    with subprocess.Popen(command("listing", "sweep", "--dry-run"), stdout=subprocess.PIPE) as dry:
        select.select([dry.stdout], [], [], PATIENCE)
        run("listing", "store", f"listing/fast/{names[0]}")

        os.mkdir("listing/fast/air")
        run("listing", "hold", "listing/fast/air", "--forever")
        os.rename("listing/fast/stored.mxf", "listing/fast/air/stored.mxf")
        set_marks("listing", 100)
        assert run("listing", "sweep").startswith("recalled air/stored.mxf")

        assert dry.poll() is None
        assert dry.stdout.read().count(b"would store") == 2000


def unread_holds():
    """The names are long, so that a few hundred lines fill a pipe."""
    names = [f"news/{number:0250}" for number in range(300)]
    new_archive("holds", names)
    paths = [f"holds/fast/{name}" for name in names]
    for words in [["hold", *paths, "--forever"], ["release", *paths]]:
        with subprocess.Popen(command("holds", *words), stdout=subprocess.PIPE) as paused:
            select.select([paused.stdout], [], [], PATIENCE)
            for _ in names:
                run("holds", "recall", "holds/fast/stored.mxf")
            assert len(paused.stdout.readlines()) == len(names)


def lock(path):
    """Returns a descriptor that has the lock, or None if a run keeps it."""
    descriptor = os.open(path, os.O_RDONLY)
    deadline = time.monotonic() + PATIENCE
    while time.monotonic() < deadline:
        try:
            fcntl.flock(descriptor, fcntl.LOCK_EX | fcntl.LOCK_NB)
            return descriptor
        except BlockingIOError:
            time.sleep(0.01)
    return None


def pause_at_each_write(archive, words, busy=None):
    """Whenever the run waits to print, every lock has to be free. It finds `busy` locked at first."""
    # This pipe holds one write at a time, and begins full.
    reader, writer = os.pipe2(os.O_DIRECT)
    fcntl.fcntl(writer, fcntl.F_SETPIPE_SZ, 4096)
    os.write(writer, b"\n")
    other_run = busy and lock(f"{archive}/{busy}")
    process = subprocess.Popen(command(archive, *words), stdout=writer, stderr=writer)
    os.close(writer)
    if busy:
        time.sleep(12)  # After 10 s, it says that it's waiting.
        os.close(other_run)

    folders = ["fast", "fast/.shelve", "fast/.shelve/work", "slow/footage"]
    if words != ["sweep"]:  # README.md lets other sweeps and `store` wait for a real sweep.
        folders.append("slow")
    printed = b""
    try:
        while True:
            time.sleep(0.2)
            for folder in folders:
                if os.path.exists(f"{archive}/{folder}"):
                    free = lock(f"{archive}/{folder}")
                    assert free, f"{words} has the lock on {folder}, after printing {printed}"
                    if folder.endswith("work") and words[0] != "init":
                        leave_draft_to_rescue(archive)
                    os.close(free)
            piece = os.read(reader, 4096)
            if not piece:
                return printed.decode()
            printed += piece
    finally:
        os.close(reader)
        process.wait()


def leave_draft_to_rescue(archive):
    """The next turn, whatever it's for, then has something to say."""
    for name in ["note.json", "draft"]:
        with open(f"{archive}/fast/.shelve/work/{name}", "w") as file:
            file.write("damaged")


def paused_command(archive, line, expected, busy):
    new_archive(archive, ["news/1.mxf", "news/2.mxf", "held.mxf"])
    run(archive, "hold", f"{archive}/fast/held.mxf", "--forever")
    if "warning" in expected:
        os.remove(f"{archive}/fast/.shelve/holds.json")
    if busy != "slow":  # `store` would pause on that, and never come to wait for the sweep.
        leave_draft_to_rescue(archive)
    printed = pause_at_each_write(archive, line.replace("@", f"{archive}/fast").split(), busy)
    assert expected in printed and "was rescued" in printed, printed
    if busy:
        assert "waiting for the lock on " in printed, printed


def paused_init():
    for folder in ["fast", "slow"]:
        os.makedirs(f"init/{folder}")
    assert "both folders are on one disk" in pause_at_each_write("init", ["init"])


def every_command():
    commands = [
        ("sweep", "stored news/2.mxf"),
        ("sweep --dry-run", "would store news/2.mxf"),
        ("store @/news @/held.mxf @/stored.mxf", "stored news/2.mxf"),
        ("store @ --dry-run", "would store news/2.mxf"),
        ("recall @/held.mxf @/missing @", "recalled stored.mxf"),
        ("recall @/stored.mxf", "warning: a hold may lose track"),
        ("hold @/news @/stored.mxf --forever", "recalled stored.mxf"),
        ("release @/news @/held.mxf", "released held.mxf"),
        ("holds", "held.mxf for good"),
        ("audit --deep", "checked 1 placeholder"),
    ]
    cases = [(*case, busy) for case in commands for busy in [None, "fast/.shelve/work"]]
    cases += [(*case, "slow") for case in commands[:3]]
    with ThreadPoolExecutor(len(cases) + 1) as pool:
        jobs = [pool.submit(paused_command, f"case-{at}", *case) for at, case in enumerate(cases)]
        jobs.append(pool.submit(paused_init))
    failures = [repr(job.exception()) for job in jobs if job.exception()]
    assert not failures, "\n".join(failures)


every_command()
unread_listing()
unread_holds()
