# Notes

## Open questions
- **Should unreferenced footage ever be deleted?** The spec only says that an audit finds it. A placeholder in a backup or on a laptop may still lead to it, so the program deletes nothing from the slow disk, and that disk only grows.
- **How fast should the grace period grow?** Here each recall adds the same number of days, with no cap. Doubling would pin an episode for years after a few recalls.
- **How do editors get the right to recall?** Here one account runs every command, and editors reach it through sudo. That account has to be root, or own the episodes, because Linux tells nobody else whether a file is being written.

## Rules that must always hold
1. Footage is replaced by a placeholder only after its stored copy is verified.
2. No footage and no edit is lost, even if the power fails, a disk fills up or an editor saves during a move.
3. A recall gives back exactly the footage that the placeholder replaced, however the placeholder was renamed or copied. Otherwise it leaves the placeholder alone.
4. An episode that was edited since its recall is stored afresh, and older placeholders still lead to the older cut.
5. A recalled episode stays on the fast disk for its full grace period, which grows with each recall.
6. Nothing moves until the fast disk passes its threshold. Then only idle episodes move, and no more of them than it takes.
7. An audit reports all stored footage that nothing refers to, and every placeholder that leads nowhere.
