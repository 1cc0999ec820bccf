# Reviews

## 2027-01-07, of 4c6c5bc
Three bugs, none of which loses footage.

I ran the built program as root, on ext4 and tmpfs. I tried odd and non-UTF-8 names, extreme dates, ACLs and attributes, leases, pipes, links, immutable files, identical files, damaged placeholders, footage and holds, time zones, one archive inside another, edits and renames during `store`, two `store`s at once, a recall during one, 60 runs with a kill at a random time, and folders of 10,000 files. I didn't try a full disk, a mounted one, another account, a power cut, or a hold that begins at the instant of a swap.

Below, each command follows `shelve FAST SLOW` and is run in FAST, with the default settings unless it says otherwise.

### 1. One recall can keep a file on the fast disk for years, if others have the same bytes
**Input:** a series whose 26 episode folders, s1/e01 to s1/e26, each have their own copy of one titles.mov. Nothing has ever been recalled. Run `store s1`, and then `recall s1`.

**Right answer:** each file "stays for at least 30 days", since it's that file's first recall. README.md gives "30 days, then 60, then 90". NOTES.md shares a history only among copies of a placeholder and cuts of an episode, and these are neither.

**What it did:**

    recalled s1/e01/titles.mov: it stays for at least 30 days
    recalled s1/e02/titles.mov: it stays for at least 60 days
    …
    recalled s1/e26/titles.mov: it stays for at least 780 days

All 26 then have the 780 days, and nothing ends a grace period early. With the recalls dated a year back in recalls.json, `store s1` stored the series' other files, refused all 26 with "it's in a grace period", and exited with 1.

**A shorter case:** `store a.mxf`, `recall a.mxf`, `cp a.mxf b.mxf`, `store b.mxf`, `recall b.mxf`. It gives b.mxf 60 days, though NOTES.md says that a copy of a recalled file "is taken for a new episode".

### 2. `store` exits with 0, and says nothing, after leaving an episode that it was asked to store
**Input:** s1/a.mxf, s2/big.mxf (400 MB) and s3/c.mxf. Run `store s1 s2 s3`. While big.mxf is being copied, run `mv s3/c.mxf s1/`.

**Right answer:** c.mxf is stored, or else it's reported and the exit code is 1. It was below one of the given paths from start to end. The ticket and rule 16 say that `store` "never reports success after leaving on the fast disk an episode that it was asked to store", and NOTES.md says that it reports one that's renamed before its turn. The same move during a `store` of the three folders' parent is reported, with exit code 1.

**What it did:** it printed `stored` for a.mxf and big.mxf, printed nothing on standard error, and exited with 0. s1/c.mxf was still the whole episode.

Two more cases end the same way:
- During `store s1 s2`, while s1 is being stored, s2/c.mxf is moved out of both folders.
- s1/export.mxf is an export that has just begun, and is empty when `store s1` starts. It grows to 3 MB while another episode is being copied. NOTES.md says that an episode that arrives during the run is reported.

### 3. `store --dry-run` and `recall` take minutes once many files have been recalled
**Input:** two folders, old and new, of 10,000 files each. That's under seven minutes of a film that's kept as one file to a frame. To leave out the time for copying, I used files of 9 kB, `init --min-bytes 5000` and tmpfs. Run these in order:

| Command | Time |
|-|-|
| `store new --dry-run` | 1.0 s |
| `store old` | 25 s |
| `recall old` | 218 s |
| `store new --dry-run` | 229 s |
| `sweep`, with nothing to move | 0.3 s |

**Right answer:** the second dry run takes seconds, like the first. It lists the same files, none of which was ever recalled, and it moves nothing. The recall takes about as long as the `store` did.

**What it did:** each file costs more for every recalled file in the archive. A recall of 4,000 took 32 s, so 2.5 times the files took 7 times as long. After that smaller recall, a real `store` of 2,000 other files took 32 s, where it had taken 5 s. Each time is from one run.

### For the owner to decide
Each of these is as README.md or NOTES.md describes it, or isn't covered by them. I saw each happen.
- **A named link takes `store` outside the series.** If s1/next is a link to ../s2, `store s1` passes over it, but `store s1/*` stores all of s2, and exits with 0. Should a named link be refused?
- **"Already in storage" doesn't mean that it can be recalled.** `store` says so, and exits with 0, for a placeholder that's cut short, or whose footage is gone from the slow disk. An audit is what finds those.
- **A placeholder whose first words are damaged passes for footage.** If it's emptied, cut to 10 bytes or saved with a byte-order mark, `recall` says "is already on the fast disk", and the audit doesn't list it as damaged.
- **A held file that's saved over and renamed between two sweeps can be stored.** This is README.md's limit. `store` took one that was held for good and had just been recalled, with no warning. `holds` then listed the hold as `gone`.
- **`store` takes an episode whose hold begins tomorrow,** with no warning. This is an open question in NOTES.md. So is the other, that nothing lets `store` end a grace period, which makes bug 1 worse.
- **An archive can be set up inside another's fast folder.** The outer `store` then takes footage that the inner archive holds, and the inner audit says that its placeholder leads nowhere. Should `init` refuse?
