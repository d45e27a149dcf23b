# Notes

## Open questions
- Should `pagestore - put help -h` exit 2? It prints the help and exits 0 with no edit, which is
  against rule 13. It takes a STORE that starts with a dash, which is otherwise refused. It's been left
  as it is, since the ticket in which it was found allowed no answer to change.

## Rules that must always hold
1. A release never opens a store that has a page in a layout it can't read, and changes nothing
   when it refuses. It does open any store that has no such page.
2. The count for each layout is exact, after any kill.
3. A downgrade keeps every record, even if it's killed.
4. If a record can't fit the older layout, the downgrade names every such record and refuses to start.
5. A commit happens completely or not at all, and one that was reported as done survives a kill or
   a power cut.
6. A page whose bytes are damaged is reported, and never read as records. One that's only out of
   date, or is from another store's journal, need be noticed only as far as README.md's limits say.
7. While a store is held for release N, no command of any release, killed or not, raises the number
   of pages that release N can't read. So once release N can open it, it can while the hold stands.
8. A store held for release N has no record too large for it, so `downgrade N` is never refused for one.
9. Only `hold` and `unhold` change the hold. After a kill in either, it's the old one or the new
   one, with every record kept and every count exact.
10. After a kill in `clear`, the store has all of its records or none of them, and `check` passes
    if it did before. If it has none, the room comes back with the next write at the latest.
11. A `clear` that reports success leaves no record, 4,096 bytes and the same hold, whatever state
    it found. The store stays so until it's written again, even after a power cut.
12. No command changes a store other than the one it opened, or reads its files.
13. A `put` or `delete` that exits 0 has made its edit, unless help was asked for before the
    command's name.

## Other rules

Who may open a store:
- A page that a committed journal has replaced is no longer in the store, and a free page has no
  layout. A store with no records has no tree pages, so every release opens it.
- A store that counts pages in a layout above 3 is refused by all three releases.
- A release that can't open a store can't print its status, downgrade it or clear it either.

Edits:
- Reading converts nothing, and neither does deleting a key that isn't there, which succeeds.
- A script with a bad line, a record that's too large or no newline at its end makes no edit at all.
  Its end commits. Blank lines, and those that start with `#`, are skipped. If a commit can't be
  reported, as when the output is closed, it stands, and the script stops there with exit code 5.
- A refusal of a large record names the hold only if it's for a release older than the one that's running.
- Under a hold, a page that a delete leaves mostly empty is still joined with its neighbor, which
  converts that too. A newer branch that the delete hasn't changed is left alone, however empty.

Downgrades:
- A downgrade leaves a page alone if the target can read it, unless a child of that page splits.
- `blockers` counts a page as one to split if it's too full as it stands. A branch may also have to
  split because its children do.

Commits:
- `hold`, `unhold` and `clear` each make one commit, even if the store is already as they'd leave it.
- After a file error, the commit that was under way may have happened or not. If the disk fills once
  the journal is saved, the store can be read or cleared, but not edited until there's room.
- Any command that opens the store to write first finishes a commit that a kill left, even if it
  then refuses its own work. `--kill-at` counts those steps too, and does nothing if its step never comes.
  But `clear` writes only that commit's header, in one step, unless the commit leaves no other page.
- `clear` takes its count and its hold from the header, or from a commit that's stuck in the journal.
  It refuses a damaged header, and a journal that's damaged or doesn't match the file. It first cuts a
  page file that's too long to the size that the header gives, and that stands if it then fails.
  It prints its count with no commas.

Damage:
- A page file of the wrong size is damage, to every command but `clear`.
- A record that's too large for the hold is damage. It can be read, replaced or deleted, but an edit
  that would write it to a page again is refused. A hold for a release above 3 is damage too.
- If the records don't number what the header counts, `scan` prints them and then reports damage,
  and a downgrade doesn't start. An edit whose counts wouldn't add up is refused as damage.

The folder, and taking turns:
- The journal gets the page file's owner and permissions, as far as the writer may give them. A kill
  may leave `journal.new`, which is never read, and which the next commit removes.
- A command whose store is moved, removed or replaced exits 5 when it next needs the folder. Its
  commit may have happened in the store that it opened. A reader that has begun to read finishes.
- `create`, and each change to a name in the folder, locks the folder for a moment, as `flock` would.
  So a writer needs permission to list the folder, though a reader doesn't.
- Only the time that readers have the store counts toward a writer's 30 seconds, and it adds up over
  the whole wait. Writers aren't served in order. A waiting writer that's suspended keeps later
  readers waiting.
