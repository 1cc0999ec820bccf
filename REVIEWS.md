# Reviews

## 2027-01-07, of 4c6c5bc
Three bugs, none of which loses footage.

I ran the built program as root, on ext4 and tmpfs. I tried odd and non-UTF-8 names, extreme dates, ACLs and attributes, leases, pipes, links, immutable files, identical files, damaged placeholders, footage and holds, time zones, one archive inside another, edits and renames during `store`, two `store`s at once, a recall during one, 60 runs with a kill at a random time, and folders of 10,000 files. I didn't try a full disk, a mounted one, another account, a power cut, or a hold that begins at the instant of a swap.

Below, each command follows `shelve FAST SLOW` and is run in FAST, with the default settings unless it says otherwise.

### 1. One recall can keep a file on the fast disk for years, if others have the same bytes
**Input:** a series whose 26 episode folders, s1/e01 to s1/e26, each have their own copy of one titles.mov. Nothing has ever been recalled. Run `store s1`, and then `recall s1`.

**Right answer:** each file "stays for at least 30 days", since it's that file's first recall. README.md gives "30 days, then 60, then 90". NOTES.md shares a history only among copies of a placeholder and cuts of an episode, and these are neither.

**What it did:**

    recalled s1/e01/titles.mov: it stays for at least 30 days
    recalled s1/e02/titles.mov: it stays for at least 60 days
    …
    recalled s1/e26/titles.mov: it stays for at least 780 days

All 26 then have the 780 days, and nothing ends a grace period early. With the recalls dated a year back in recalls.json, `store s1` stored the series' other files, refused all 26 with "it's in a grace period", and exited with 1.

**A shorter case:** `store a.mxf`, `recall a.mxf`, `cp a.mxf b.mxf`, `store b.mxf`, `recall b.mxf`. It gives b.mxf 60 days, though NOTES.md says that a copy of a recalled file "is taken for a new episode".

### 2. `store` exits with 0, and says nothing, after leaving an episode that it was asked to store
**Input:** s1/a.mxf, s2/big.mxf (400 MB) and s3/c.mxf. Run `store s1 s2 s3`. While big.mxf is being copied, run `mv s3/c.mxf s1/`.

**Right answer:** c.mxf is stored, or else it's reported and the exit code is 1. It was below one of the given paths from start to end. The ticket and rule 16 say that `store` "never reports success after leaving on the fast disk an episode that it was asked to store", and NOTES.md says that it reports one that's renamed before its turn. The same move during a `store` of the three folders' parent is reported, with exit code 1.

**What it did:** it printed `stored` for a.mxf and big.mxf, printed nothing on standard error, and exited with 0. s1/c.mxf was still the whole episode.

Two more cases end the same way:
- During `store s1 s2`, while s1 is being stored, s2/c.mxf is moved out of both folders.
- s1/export.mxf is an export that has just begun, and is empty when `store s1` starts. It grows to 3 MB while another episode is being copied. NOTES.md says that an episode that arrives during the run is reported.

### 3. `store --dry-run` and `recall` take minutes once many files have been recalled
**Input:** two folders, old and new, of 10,000 files each. That's under seven minutes of a film that's kept as one file to a frame. To leave out the time for copying, I used files of 9 kB, `init --min-bytes 5000` and tmpfs. Run these in order:

| Command | Time |
|-|-|
| `store new --dry-run` | 1.0 s |
| `store old` | 25 s |
| `recall old` | 218 s |
| `store new --dry-run` | 229 s |
| `sweep`, with nothing to move | 0.3 s |

**Right answer:** the second dry run takes seconds, like the first. It lists the same files, none of which was ever recalled, and it moves nothing. The recall takes about as long as the `store` did.

**What it did:** each file costs more for every recalled file in the archive. A recall of 4,000 took 32 s, so 2.5 times the files took 7 times as long. After that smaller recall, a real `store` of 2,000 other files took 32 s, where it had taken 5 s. Each time is from one run.

### For the owner to decide
Each of these is as README.md or NOTES.md describes it, or isn't covered by them. I saw each happen.
- **A named link takes `store` outside the series.** If s1/next is a link to ../s2, `store s1` passes over it, but `store s1/*` stores all of s2, and exits with 0. Should a named link be refused?
- **"Already in storage" doesn't mean that it can be recalled.** `store` says so, and exits with 0, for a placeholder that's cut short, or whose footage is gone from the slow disk. An audit is what finds those.
- **A placeholder whose first words are damaged passes for footage.** If it's emptied, cut to 10 bytes or saved with a byte-order mark, `recall` says "is already on the fast disk", and the audit doesn't list it as damaged.
- **A held file that's saved over and renamed between two sweeps can be stored.** This is README.md's limit. `store` took one that was held for good and had just been recalled, with no warning. `holds` then listed the hold as `gone`.
- **`store` takes an episode whose hold begins tomorrow,** with no warning. This is an open question in NOTES.md. So is the other, that nothing lets `store` end a grace period, which makes bug 1 worse.
- **An archive can be set up inside another's fast folder.** The outer `store` then takes footage that the inner archive holds, and the inner audit says that its placeholder leads nowhere. Should `init` refuse?

## 2027-01-07, a second review, of 283b47c
Four more bugs, numbered on from those above. None loses footage.

I looked where the first review didn't, again as root, on ext4 and tmpfs. I tried piping the program into itself and into a stalled reader, recalls that are refused, a name that's used again, and a restore from `tar`.

These showed nothing wrong:
- 2,901 runs of `store` or `recall` under strace, with an I/O error, "no space" or a kill at each file call in turn. The footage and its hold always survived.
- `sweep --every` while files arrive, signals during a copy, and folders that come and go during a survey.
- A 4.4 GB episode, a path 300 folders deep, 200,000 placeholders (under 2 s a command), and 10,000 years of grace.
- Inherited ACLs, odd names in holds, odd paths and dates as arguments, and misspelt keys in the saved files.

I didn't try a disk that's really full, a mounted one, another account, a power cut or a change of the clock.

### 4. Piping a sweep's dry run into `store` hangs for good, and stops every sweep
**Input:** 2,000 idle episodes, named like news/2020/evening-bulletin-0000.mxf, after `init --high 0 --low 0 --min-bytes 5000`. Store what a dry run lists:

    shelve FAST SLOW sweep --dry-run | while read -r _ verb path _; do
      [ "$verb" = store ] && shelve FAST SLOW store "$path"
    done

**Right answer:** it stores them in seconds, as it does 500 of them (1.7 s). README.md says that "commands can run at the same time", and a dry run "only lists them".

**What it did:** it had stored nothing when I ended it after 100 s. The dry run was waiting to print, and the first `store` was waiting for the dry run. A `sweep` that I started meanwhile hung too.

A reader that only pauses, as `less` does, holds up the others for as long as it pauses:
- With the dry run piped into `sleep 40`, a real `sweep` did nothing in the 30 s that I gave it, and a placeholder that was held that day stayed in storage. So a pager that's left open can keep footage off the air.
- With `hold news/2020/* --forever` piped into `sleep 30`, a `recall` of another file did nothing in the 20 s that I gave it. README.md says that a recall only waits for "the one episode that's being moved".

### 5. Each refused recall adds to the grace period, so a day's sweeps can add 12 years
**Input:** run `store a.mxf`. Keep the placeholder open for writing, as an editing program might, by `exec 7<>a.mxf`. Run `hold a.mxf --forever`, and then 144 sweeps, which is a day of `--every 10m`. Each fails with "someone changed it meanwhile", though nobody did. Close the file, and sweep again.

**Right answer:** "it stays for at least 30 days", since the footage has come back once. NOTES.md counts a recall that's *interrupted* after its copy, but these ran to their end, and said "can't recall". No owner would want the sweep's own retries to count as an episode that keeps coming back.

**What it did:** `recalled a.mxf: it stays for at least 4,380 days`. After `release a.mxf`, and with the recall dated ten years back in recalls.json, `store a.mxf` still said "it's in a grace period". Nothing ends one early.

**A shorter case:** `store a.mxf`, `chattr +i a.mxf`, two `recall`s that fail, `chattr -i a.mxf`, `recall a.mxf`. It gives 90 days.

### 6. A name passes on a recall history long after the grace period, to every later programme
**Input:** run `store news/latest.mxf`, `recall news/latest.mxf` and `sweep`. Date the recall a year back in recalls.json, and sweep again. Then, for N from 1 to 6, rename latest.mxf to dayN.mxf, write a new bulletin with other bytes as latest.mxf, and sweep. Run `store` and then `recall` on day2.mxf to day5.mxf, and then `store news/day6.mxf news/latest.mxf`.

**Right answer:** each of the four gets 30 days, and the last two are stored. The recalled file is day1.mxf, and NOTES.md says that its old name "counts until its grace period is over, even after a rename". That was 11 months before. The program does give this answer if a sweep happens to come between each rename and the next bulletin.

**What it did:** the four got 60, 90, 120 and 150 days. `store` refused day6.mxf and latest.mxf with "it's in a grace period", though neither had ever been stored or recalled. The next bulletin was refused too. Unlike in bug 1, no two files have the same bytes.

### 7. A recall silently drops text that was added to a placeholder's first line
**Input:** `store a.mxf`, `sed -i '1s/$/ NOTE: use the Hindi mix/' a.mxf`, `audit`, `recall a.mxf`.

**Right answer:** the audit lists a damaged placeholder, and the recall leaves it. NOTES.md says that one that has been "added to is damaged, and isn't recalled". The audit does list one with a line added at its end.

**What it did:** the audit had 0 findings, and the recall exited with 0. The footage was right, and the note was gone. This one is minor.

### For the owner to decide
I saw each of these happen.
- **A folder of links is "ready" while its footage is in storage.** If play/a.mxf is a symbolic link to a placeholder in lib, `hold play --forever` and `recall play` recall nothing and exit with 0, and `holds` says `ready`. Should they warn?
- **The audit calls a damaged placeholder's footage "unreferenced".** After `echo x >> a.mxf`, it lists both the placeholder and the episode's only copy, which someone might then delete.
- **A note that begins "shelve placeholders are…" is taken for a damaged placeholder.** In a held folder it makes `hold`, `holds` and every sweep exit with 1.
- **After a restore by README.md's `tar`, the audit lists the footage of unedited recalled files as unreferenced.** That `tar` keeps only whole seconds of a date. Holds and grace periods survived.
- **`release` can take another gone hold than the one that was meant.** With gone holds on a.mxf and s2/a.mxf, `release a.mxf` in s2 removed the one at the top.
- **A run that waits for its turn advises killing the other:** "waiting for the lock on …: end the run that has it", and then speaks of WASI. The waiting is normal for a `store` during a long sweep.
- **A recalls.json of just `{}` passes for an empty history,** and `store` then took an episode that had just been recalled.
- **Holding files one by one slows down with their number.** `hold a/*` took 1.2 s for 2,000 files and 35 s for 10,000, and `release` about the same (one run each).
