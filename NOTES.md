# Notes

## Open questions
None.

## Rules that must always hold
1. Footage is replaced by a placeholder only after its stored copy is verified.
2. No footage and no edit is lost, even if the power fails, a disk fills up or an editor saves during a move. A swap's draft that can't be read is never thrown away, and never blocks later runs.
3. A recall gives back exactly the footage that the placeholder replaced, however the placeholder was renamed or copied, or else leaves the placeholder alone. So an episode that was edited since its recall is stored afresh, and older placeholders still lead to the older cut.
4. A recalled episode stays on the fast disk for its full grace period, which grows with each recall, but not with one that's refused. Nothing shortens it: not renaming its folder, not replacing it under its name, and not making room for held footage. README.md gives the limit, for a file that's both saved over and renamed between two sweeps.
5. A sweep stores nothing until the fast disk passes its threshold, counting the footage that's held today as being on it. Then it stores only idle episodes, and no more of them than it takes.
6. An audit reports all stored footage that nothing refers to, and every placeholder that leads nowhere.
7. An episode is reported as moved only if it was, and as not moved only if it wasn't.
8. No episode is replaced by a placeholder while it's held, even to make room for other held footage, or by a sweep or a `store` that was already running. If the holds can't be read, nothing is stored.
9. Once its line is printed, a hold survives a kill or a power cut.
10. `store` moves nothing outside the paths that it was given.
11. Unless it's a dry run, a sweep never reports success after leaving in storage held footage that it found there, and nor does `store` after leaving on the fast disk an episode that it was asked to store.
12. A recall never waits while a deep audit reads footage, or for someone to read another run's output. A run whose output or errors aren't being read holds up no other run, except that other sweeps and `store` wait for a real sweep.

## Other rules
**What's stored**
- An episode is any regular file of at least `min_bytes`. A sweep leaves hidden files and folders, symbolic links, files with several hard links, files that are open for writing, and other disks that are mounted inside the fast folder. A file in a hidden folder is hidden too.
- Idle time counts from the later of a file's modification and access times, so a file that arrives with its old dates, as by `cp -p` or `mv`, can be idle at once. A date in the future gives way to the file's change time. On a disk that's mounted `noatime`, only edits count.
- A sweep that's killed leaves the episode looking used, so that it waits out its idle days again.
- A sweep measures the disk once, and then counts what it recalls and what it frees. A file that's rescued, or is still the draft, doesn't count as freed.
- A sparse file takes up its full size on the slow disk, and after its recall. If moving it frees nothing, a sweep counts it as too small, but `store` takes it.
- 256 KiB of the fast disk is kept in reserve, so that a sweep or a `store` can begin, and holds can be saved, on a disk that's completely full.

**Placeholders and recalls**
- A placeholder takes its episode's owner, permissions, attributes and modification time. Recalled footage takes the first three from the placeholder, and gets its own modification time back.
- A placeholder has to be inside the fast folder to be recalled, and a symbolic link that's given by name is followed there. One that's open for writing isn't recalled, and the refusal says so.
- Asking by name for a file that's already there succeeds, and counts as reading it, but not as a recall.
- A placeholder is known by its first words, after any byte-order mark, and the rest of its first line is ignored. One that has been cut short, added to below that line, or made larger than 4,096 bytes is damaged. It isn't recalled, and counts as being in storage. If it has grown to `min_bytes`, only a recall by name says so, since an audit that read episodes would make them all look used.
- A recall that's cut off after its copy was made, by a kill, a power cut or a failing disk, may still count.

**Recall histories**
- Copies of a placeholder, and all the cuts of an episode, share one history. So recalling one renews the grace period of the others that are on the fast disk.
- Separate files count their own recalls even if they have the same bytes, which are stored once, and so does a copy of a recalled file. Those that an older version first stored go on sharing.
- A recalled file keeps its history when it's edited in place, and a new file under its name is taken for its new cut. That means the same name in the same folder, however that folder or those above it were renamed or moved within the fast folder, or else at the same path, as when the folder was replaced. The folder's other files gain nothing.
- A recalled file's names are those that its recall or a sweep saw. Each counts, even after a rename, until a sweep after the grace period finds no episode under it. So if s1 is renamed season1, and a new s1 gets an a.mxf of its own before such a sweep, both files have the episode's history, however long ago it was recalled.
- A recalled file that takes another's name, by a move or by its recall, stays until the later of their two grace periods ends, and keeps its own count of recalls. Once a sweep has seen it there, that goes for any name. Two that swap names both stay until the later end, but two whose folders only swap names keep their own.
- On a disk that keeps no birth times, recalled or held files and their folders get the attribute user.shelve.born. Where that's not possible either, a new file may get a history because it or its folder has a deleted one's inode.
- If the recall history is missing or damaged, sweeps, recalls, audits and `store` fail, since guessing would end grace periods.

**Holds**
- A hold's names are those that `hold`, `release`, a move or a sweep saw, and each counts until the hold ends.
- A file that's moved out of a held folder is no longer held. Hidden placeholders in one are recalled too.
- A hold's days are saved as dates, and each run reads them in its own time zone. `--from` may be past, and is printed whenever it was given. The top of the fast folder is printed as `./`.
- A hold that has ended is forgotten, so `release` finds "no hold". One that's gone is kept, and covers whatever next takes its name.
- A placeholder with several holds today is recalled by the soonest of their last days. Ties go by path. A sweep's recalls come before and after all its other lines.
- A sweep counts all the files under a hold as `held`, even small ones and placeholders, and those whose hold begins within the idle days.
- If some of the fast folder can't be read, `holds` says so and exits with 1. It then lists a hold as `unknown` if it might wrongly be called gone or ready.
- Once there has been a hold, a missing holds.json counts as unreadable. Sweeps, `store` and the three hold commands then fail. If it's missing or damaged, a recall goes on, with a warning, and a hold may lose track of that file. If the disk just won't read it, a recall fails too.

**`store`**
- Naming something that's neither a file nor a folder fails with "not an episode". A placeholder is "already in storage" even if it's hidden or on another disk.
- `store` reports an episode that's renamed or removed after its folder was listed, and before its turn. One that left all the paths before that listing isn't reported.
- To `store`, "a placeholder that's recalled or saved over meanwhile" is any episode under a name where this run has seen or left a placeholder, unless the run saw that episode under another name. So one that's renamed and then recalled is reported. If it's saved over before its folder's turn, it's stored if it can be.
- Before each move, `store` waits for any sweep to end, since the sweep wouldn't count the space. A sweep only waits for the one episode that's being moved.
- A dry run of `store` foresees a full slow disk, counting the episodes that it has listed so far. It takes those to be in storage if they're named again.

**Audits**
- A recalled file refers to its stored copy until its size or modification time changes. After that the audit lists the old cut, unless a placeholder leads to it.
- If any of the fast folder can't be read, the audit says so, and lists no footage as unreferenced. The exception is a lost+found at its top that the account may not read.
- A deep audit lists the placeholders whose footage it can't open. If it can't list the slow disk, any audit fails.

**Failures and other runs**
- If the fast disk fails after a swap that stands, the run prints its usual `stored` or `recalled` line, reports the failure and exits with 1. It says "can't tell whether" if the disk won't show where the files are, or if the failure leaves an edit waiting to be put back. Either way a sweep or a `store` starts no further move, and doesn't list what it didn't get to. A recall goes on to its other files.
- If an edit arrives during a swap and can't be put back under its name, it's rescued, and the swap stands. The run goes on, but a recall or a `store` exits with 1.
- A swap's draft is rescued too if its note is damaged, or if three tries fail to read it, its note, or the file that it would go back over. Standard error says where it went, and whatever has the episode's name stays there. A draft with no note was never swapped, and is removed unread. A run that clears up after another then does its own job, with its usual exit code.
- A run that has waited 10 s for another says so. If it has a lock of its own by then, that line is kept back with the rest until it has none.
