#!/usr/bin/env python3
"""Runs the built program on a large archive, and against kills and a busy editor."""
import glob
import hashlib
import os
import random
import resource
import subprocess
import time

LONG_AGO = (1_500_000_000, 1_500_000_000)


def start(archive, *words):
    command = [os.environ["PROGRAM"], f"{archive}/fast", f"{archive}/slow", *words]
    return subprocess.Popen(command, stdout=subprocess.PIPE, stderr=subprocess.PIPE, text=True)


def finish(process, exit_code):
    out, err = process.communicate()
    assert process.returncode == exit_code, (process.args, process.returncode, out[-500:], err)
    return out


def digest(path):
    with open(path, "rb") as file:
        return hashlib.sha256(file.read()).hexdigest()


def new_archive(archive, episodes, size):
    """Returns each episode's digest, by its path. Every sweep moves all that it may."""
    os.makedirs(f"{archive}/fast")
    os.makedirs(f"{archive}/slow")
    finish(start(archive, "init", "--high", "0", "--low", "0", "--min-bytes", "5000"), 0)
    digests = {}
    for number in range(episodes):
        path = f"{archive}/fast/{number}.mxf"
        with open(path, "wb") as file:
            file.write(os.urandom(size))
        digests[path] = digest(path)
        os.utime(path, LONG_AGO)
    return digests


def expect_everything_back(archive, digests):
    finish(start(archive, "recall", *digests), 0)
    assert {path: digest(path) for path in digests} == digests


def many_files():
    digests = new_archive("many", 100, 20_000)
    for show in range(100):
        os.makedirs(f"many/fast/show {show}")
        for number in range(200):
            open(f"many/fast/show {show}/{number}.srt", "w").close()
    assert finish(start("many", "sweep"), 3).count("stored ") == 100
    finish(start("many", "audit", "--deep"), 0)
    expect_everything_back("many", digests)


def long_series():
    digests = new_archive("series", 300, 20_000)
    assert finish(start("series", "store", "series/fast", "--dry-run"), 0).count("would ") == 300
    both = [start("series", "store", "series/fast"), start("series", "store", *digests)]
    assert sum(finish(process, 0).count("stored ") for process in both) == 300
    expect_everything_back("series", digests)


def many_holds():
    """Books 300 episodes one by one, far ahead, and then holds them all from today."""
    digests = new_archive("holds", 300, 20_000)
    finish(start("holds", "hold", *digests, "--from", "2099-01-01", "--forever"), 0)
    assert finish(start("holds", "sweep"), 3).count("stored ") == 300
    os.mkdir("holds/fast/today")
    finish(start("holds", "hold", "holds/fast/today", "--forever"), 0)
    moved = {path: path.replace("fast/", "fast/today/") for path in digests}
    for path in digests:
        os.rename(path, moved[path])
    assert finish(start("holds", "sweep"), 3).count("recalled ") == 300
    assert {path: digest(moved[path]) for path in digests} == digests
    assert finish(start("holds", "holds"), 0).count(": ready") == 301
    assert finish(start("holds", "release", *moved.values()), 0).count("released ") == 300


def bytes_from_disk(who, work):
    before = resource.getrusage(who).ru_inblock
    work()
    return (resource.getrusage(who).ru_inblock - before) * 512


def read_back_from_disk():
    """The episode was just written, so all that a sweep can fetch from the disk is its copy."""
    size = 20_000_000
    with open("probe", "wb") as probe:
        probe.write(os.urandom(size))
        probe.flush()
        os.fsync(probe.fileno())
        os.posix_fadvise(probe.fileno(), 0, 0, os.POSIX_FADV_DONTNEED)
    if bytes_from_disk(resource.RUSAGE_SELF, lambda: digest("probe")) < size:
        print("reads from the disk aren't counted here, as on tmpfs, so they weren't checked")
        return
    new_archive("cache", 1, size)
    fetched = bytes_from_disk(resource.RUSAGE_CHILDREN, lambda: finish(start("cache", "sweep"), 3))
    assert fetched >= size, fetched


def kills(archive, *command):
    digests = new_archive(archive, 20, 5_000_000)
    for words in [command, ["recall", f"{archive}/fast"]]:
        for _ in range(15):
            process = start(archive, *words)
            time.sleep(random.uniform(0, 0.06))
            process.kill()
            process.communicate()
    expect_everything_back(archive, digests)
    assert os.listdir(f"{archive}/fast/.shelve/work") == []


def busy_editor(archive, *command):
    """Edits episodes in place during a run, and puts their times back so that they look idle."""
    digests = new_archive(archive, 20, 2_000_000)
    last_edits = {}
    run = start(archive, *command)
    while run.poll() is None:
        path = random.choice(list(digests))
        with open(path, "r+b", buffering=0) as file:
            if os.fstat(file.fileno()).st_size == 2_000_000:
                last_edits[path] = os.urandom(16)
                file.write(last_edits[path])
                os.utime(file.fileno(), LONG_AGO)
        time.sleep(0.001)
    is_any_left = any(os.stat(path).st_size == 2_000_000 for path in digests)
    is_any_rescued = bool(glob.glob(f"{archive}/fast/.shelve/rescued/*"))
    finish(run, 3 if command == ("sweep",) else int(is_any_left or is_any_rescued))
    finish(start(archive, "recall", *digests), 0)
    for path, edit in last_edits.items():
        # An edit is rescued if the editor also has the placeholder open as it's being put back.
        places = [path] + glob.glob(f"{archive}/fast/.shelve/rescued/*")
        assert any(open(place, "rb").read(16) == edit for place in places), path


many_files()
long_series()
many_holds()
read_back_from_disk()
kills("kills", "sweep")
kills("store-kills", "store", "store-kills/fast")
busy_editor("edits", "sweep")
busy_editor("store-edits", "store", "store-edits/fast")
