# Reviews

## 2027-01-07, at 5a1f2f0

### Bug: a run that outlives its store's folder corrupts the store that takes its place

**Input.** A sign-out deletes the store and makes a new one, while a load is still running. There's
no kill and no disk fault, and the new store's files are touched by nothing but `pagestore`.

    seq -f 'put ann%.0f secret' 2000000 > load
    pagestore db create; pagestore db put ann hello
    pagestore db run < load & sleep 0.2
    rm -r db; pagestore db create
    pagestore db put bo hi      # exits 0
    wait
    pagestore db get bo
    pagestore db get ann1

**The right answer** is `hi`, and then no such key. The load may fail, since its store is gone. But
`bo` was reported as committed (rule 5), and nobody put `ann1` in the new store.

**What it did.** The load exits 5, and says that its commit "is safe in the journal". Then `get bo`
finds no such key, `get ann1` prints `secret`, and `check` passes. The new user's record is lost
without warning, and the new store has 2,000,000 of the old user's. README.md warns of another
store's journal, but here nobody moved or copied one.

Other forms of it:
- Without either `put`, the new store also ends up with the load's records.
- Without just `put bo hi`, the new store can't be used. `get`, `put`, `check` and `clear` exit 4
  with "the journal doesn't belong to the page file", and `create` exits 5.
- A restored backup is damaged for good, by a `put` that exits 0. With 5,000 records in `db`:

      cp -r db backup; pagestore --kill-at 3 backup put k00001 new   # `check` passes on it
      pagestore db scan | sleep 2 & sleep 0.5
      pagestore db put late 1 & sleep 0.5                            # waits for the scan
      mv db old; mv backup db; wait

  `db` should be as `backup` was. But its journal is gone, and `scan`, `check` and `get k00001`
  report "page 1 has a wrong checksum".

### For the owner to decide
README.md or NOTES.md names each of these, so they aren't counted as bugs. All but the last were tried.
- **A killed `clear` can undo a restore.** After `--kill-at 4 db clear`, copy the earlier `pages`
  back. The journal still applies, so the store shows no records, with no warning. It also empties
  a different store that has as many commits and pages.
- **A sign-out may need much more than 4 KB of room.** If a large commit is stuck in the journal for
  lack of room, `clear` has to finish that first, so it exits 5 and the records stay readable.
  This was tried with a limit on the file's size.
- **A damaged store can't always be emptied.** If `pages` is cut short, `clear` exits 4 and `create`
  exits 5. That leaves deleting the folder, which is what sets off the bug above.
- **A scan piped into single edits never ends.** `pagestore db scan | while read k v; do pagestore
  db delete $k; done` hangs in silence with 5,000 records, since the writer waits for the reader.
  Piping it into `run` works.
- **An out-of-date header gives a false all-clear.** If the disk drops the header's write, `status`
  and `downgrade 1` say that release 1 can open a store with a page in layout 3. `check` notices,
  and so does release 1 when it reads that page.
- **A killed `clear` locks out earlier builds,** until this one opens the store to write. That
  matters if this build is the one that's withdrawn.

### Tried, with nothing found
- About 1,000 random histories of 50 commands, with all three releases, holds, downgrades, clears
  and kills, keys with long shared prefixes and records at each limit. After every command, a
  separate reader recounted the file and compared it with a model.
- 1,371 real kills, I/O errors and full-disk errors, one for each read, write, sync, cut, rename and
  removal in `clear`, `downgrade`, `hold` and `put`, also while they finished a killed commit. A killed `create`.
- Four writers racing with clears and killed downgrades.
- Every Unicode character and odd bytes, through `put`, `get`, `scan` and back through `run`.
  Keys and stores named like options and commands, and closed or full standard streams.
- Files cut short, a linked folder, and links planted in the folder.
- A kill in a commit of 4.5 GB, 1.1 million records too large for a downgrade, and a million keys
  of 255 bytes deleted under a hold. The slowest step, writing that commit, took 30 s.

## 2027-01-07, a second review, at 4a63e0f

The bug above is still open. This review looked where that one didn't.

### Bug: after a killed `clear`, a write by one of the first builds leaves a store that no build opens

**Input.** A sign-out is killed before the file is cut, and the build is then withdrawn. `old` is a
build from before cd22272. Those of fffa0fa, 7a63fb5 and cabc734 all do this, and so does `--kill-at 2`.

    pagestore db create
    seq -f 'put ann%.0f secret' 1000 | pagestore db run
    pagestore --kill-at 3 db clear
    old db put bo hi      # exits 0
    pagestore db get bo

**The right answer** is that `old` exits 4. NOTES.md says that a build from before there was `clear`
"reports damage and changes nothing". Or, since the `put` did report success, `get` prints `hi` (rule 5).

**What it did.** The `put` exits 0, and from then on `get`, `status`, `check` and `clear` exit 4 with
"the page file should have exactly 2 pages". `old` can't read the store either, and `create` exits 5.
So `bo` is lost, and 826 of the signed-out user's records stay in `pages`, where no command can remove them.

It matters only if such a build was ever shipped. Those of cd22272, e549c5e and 26db7d8 do as NOTES.md says.

### For the owner to decide
README.md or NOTES.md names each of these, so they aren't counted as bugs. All were tried.
- **Readers that overlap keep a sign-out waiting, with no limit.** A writer also waits for readers
  that start after it. With 500,000 records and two loops of `pagestore db scan | gzip`, each pass
  taking 0.3 s, `clear` was still waiting after 150 s. Four loops of a plain `scan` kept a `put`
  out for all of a 120 s trial. Sixteen loops of `get` didn't.
- **A hold locks out the builds from before holds, while `status` says that all is well.** After
  `hold 1` and `clear`, it says that every release can open the store. The build of e549c5e exits 3
  with "pages in layout 1013", and has no `unhold`. So run that before going back to such a build.
- **A script whose writer dies between lines is committed as if it were whole.** With one damaged
  page in `a`, `pagestore a scan | sed 's/^/put /' | pagestore b run` copies 76,154 of 200,000
  records, prints `committed 1` and exits 0. `scan` does report the damage, but it stops there, so
  the sound records after that page can be had only by `get`. `downgrade` stops there too.
- **A leaf whose write the disk dropped gives its old value,** and `check` passes.
- **`put KEY -h` exits 0 and stores nothing,** unless `--` comes first.
- **After a killed `clear`, `status` shows no records while their text is still in `pages`.** It stays
  until the next write, which may not come on a device that was signed out.

### Tried, with nothing found
- 92,000 simulated power cuts, in 573 histories of edits, downgrades, holds and clears, with real
  kills among them. Each replayed the built program's system calls, and dropped some of the sectors,
  cuts and folder entries that weren't yet synced. Every store passed `check`, was as a commit had
  left it, and kept what had been reported. With the page file's syncs ignored, this failed at once.
- 1,113 histories in which this build and four earlier ones took turns on one store, with kills,
  compared with a model. Only the bug above turned up.
- Folders with odd names, `..` and links in their paths, a store inside another, and a `pages` that
  links out of its folder, which is refused.
- Streams that don't block, a stop and a resume, SIGINT, SIGTERM and SIGHUP while a script is read,
  and values that start with a dash.
- `blockers`, `downgrade` and `hold` piped into a `delete` for each of 3,000 records that they name.
- 3,000 small commits after one of 1.2 GB, in the same script.

Real power cuts and a disk that's really full are still untried.
