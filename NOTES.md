# Notes

## Open questions
- SPEC.md doesn't define the layouts or the releases. Here there are three of each: release N writes
  layout N, and reads layouts 1 to N. A record has to fit in one page, and older layouts take smaller ones.
- Should a downgrade stop newer releases from converting pages again? Here it doesn't. Any later
  edit by a newer release blocks the rollback again, so downgrade last.
- Does a file "contain" a page that a committed journal has replaced? Here it doesn't. After a kill
  in a downgrade's last commit, the older release is let in, and takes those pages from the journal.
- Must a whole page that's sealed, but out of date, be noticed? A disk that drops a write leaves one.
  Here it's noticed only if it contradicts a count or the tree's shape, which `get` mostly doesn't
  compare. Otherwise its old records are read, and `check` passes. The same goes for such a page in
  the journal, whose CRC can't tell one sealed page from another. To notice them all, each link
  would have to hold its page's checksum, and the journal another kind. That changes the formats.
- Must another store's journal always be refused? Here stores have no identity, so it's applied if
  the page file has the right size, and a header that's torn or has the right counts of commits and
  pages. An id in the header would settle it, but that changes the format too.

## Rules that must always hold
1. A release never opens a store that has a page in a layout it can't read, and changes nothing
   when it refuses. It does open any store that has no such page.
2. The count for each layout is exact, after any kill.
3. A downgrade keeps every record, even if it's killed.
4. If a record can't fit the older layout, the downgrade names every such record and refuses to start.
5. A commit happens completely or not at all, and one that was reported as done survives a kill or
   a power cut.
6. A page whose bytes are damaged is reported, and never read as records.

## Other rules
- A store is its whole folder. To copy one, stop its writers, and take `journal` along if it's there.
  A kill may also leave `journal.new`, which is never read, and which the next commit removes.
- The journal gets the page file's owner and permissions, as far as the writer may give them.
- Reading converts nothing, and neither does deleting a key that isn't there, which succeeds.
- A store with no records has no tree pages, so every release opens it. Free pages have no layout.
- Free pages are used again, but the file never shrinks. A downgrade of full pages doubles it, or
  more if their keys share long prefixes.
- A downgrade leaves a page alone if the target can read it, unless a child of that page splits.
- `blockers` counts a page as one to split if it's too full as it stands. A branch may also have to
  split because its children do.
- If the records don't number what the header counts, `scan` prints them and then reports damage,
  and a downgrade doesn't start. An edit whose counts wouldn't add up is refused as damage.
- A release that can't open a store can't print its status or downgrade it either.
- A store that counts pages in a layout above 3 is refused by all three releases, unless a committed
  journal has replaced the last of those pages.
- A script with a bad line, a record that's too large or no newline at its end makes no edit at all.
  Its end commits. Blank lines, and those that start with `#`, are skipped. If a commit can't be
  reported, as when the output is closed, it stands, and the script stops there with exit code 5.
- After a file error, the commit that was under way may have happened or not. If the disk fills once
  the journal is saved, the store can be read, but not written until there's room.
- Any command that opens the store to write first finishes a commit that a kill left, even if it
  then refuses its own work. `--kill-at` counts those steps too, and does nothing if its step never comes.
- A writer waits for all other runs, and a reader waits for a writer.
