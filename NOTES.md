# Notes

## Open questions
- SPEC.md doesn't define the layouts or the releases. Here there are three of each: release N writes
  layout N, and reads layouts 1 to N. A record has to fit in one page, and older layouts take smaller ones.
- Should a downgrade stop newer releases from converting pages again? Here it doesn't. Any later
  edit by a newer release blocks the rollback again, so downgrade last.

## Rules that must always hold
1. A release never opens a store that has a page in a layout it can't read, and changes nothing
   when it refuses. It does open any store that has no such page.
2. The count for each layout is exact, after any kill.
3. A downgrade keeps every record, even if it's killed.
4. If a record can't fit the older layout, the downgrade names every such record and refuses to start.
5. A commit happens completely or not at all, and one that was reported as done survives a kill or
   a power cut.
6. A damaged page is reported, and never read as records.
