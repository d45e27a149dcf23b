# pagestore

An app's new version sometimes has to be withdrawn after it has already written to its users' local
databases. pagestore is a database of keys and values that's made for that day. It knows exactly
when an older version can safely open a store, and it can convert the store back so that it can.

These are the words that the rest of this file uses:

- A **store** is a folder that holds records, each of which is a key and a value.
- A **page** is a block of 4,096 bytes in the store's file, `pages`. The first page is the header,
  and the records are in a tree of the others.
- A **layout** is a way of arranging a page's bytes. There are three, and each newer one holds more.
  A store can have pages in all three at once, and its header counts how many use each.
- A **release** is a version of the app. Release N reads layouts 1 to N, and converts each page that
  it changes to layout N. It refuses to open a store that has a page in a newer layout. This one
  program can act as release 1, 2 or 3.
- A **downgrade** converts pages back for an older release, and splits those that no longer fit.
- A **hold** keeps the way back open while a newer release is tried. While a store is held for
  release N, every release writes only what release N can read.
- A **commit** is a change that happens completely or not at all. It's saved in a second file, the
  **journal**, before any page is overwritten, so that it can be finished after a crash.

Build the program with `stet build -o pagestore`, and put it on your PATH. The examples below follow
on from each other, and start in an empty folder.

## Running a rollback

Release 1 writes a record, and then release 3 writes another to the same page. That converts the
page, so release 1 is locked out.

    $ pagestore db create
    $ pagestore --release 1 db put ann hello
    $ pagestore --release 3 db put photo "$(printf '%01500d' 0)"
    $ pagestore --release 1 db get ann
    pagestore: release 1 can't open this store, which has 1 page in layout 3

To go back to release 1, first ask what's in the way. Run these commands as a release that can open
the store. Without `--release`, the program acts as release 3.

    $ pagestore db blockers 1
    1 page to convert for release 1, and 0 of them to split
    too large: photo has 1505 bytes, and layout 1 takes at most 1000
    $ pagestore db downgrade 1
    too large: photo has 1505 bytes, and layout 1 takes at most 1000
    pagestore: the downgrade wasn't started, because 1 record can't fit

A downgrade never drops a record. So delete or shorten each one that it names, and run it again.

    $ printf 'delete photo\nput bo hi there\n' | pagestore db run
    committed 1
    $ pagestore db downgrade 1
    converted 1 page, and release 1 can open the store
    $ pagestore --release 1 db scan
    ann hello
    bo hi there

A downgrade sets no hold, so the next edit by a newer release blocks the rollback again. Here one
does, and the second downgrade is killed on purpose while it's overwriting a page.

    $ pagestore --release 3 db put ann 'hello again'
    $ pagestore --kill-at 3 db downgrade 1; echo $?
    137
    $ pagestore db status
    records: 2
    layout 1: 1 page
    layout 2: 0 pages
    layout 3: 0 pages
    free: 0 pages
    release 1: can open it
    release 2: can open it
    release 3: can open it
    $ pagestore --release 1 db get ann
    hello again

That kill left the page half written, but the commit was already in the journal, so the downgrade
stands. If `status` says that the release is still blocked, run the downgrade again.

## Trying a release under a hold

If you hold a store for the old release before the new one writes to it, you can go back at any time.

    $ pagestore trial create
    $ pagestore --release 1 trial put ann hello
    $ pagestore trial hold 1
    held for release 1, which can open the store
    $ pagestore --release 3 trial put bo 'hi there'
    $ pagestore --release 3 trial put photo "$(printf '%01500d' 0)"
    pagestore: the record has 1505 bytes, and the hold for release 1 takes at most 1000
    $ pagestore --release 3 trial status
    records: 2
    layout 1: 1 page
    layout 2: 0 pages
    layout 3: 0 pages
    free: 0 pages
    release 1: can open it
    release 2: can open it
    release 3: can open it
    hold: release 1
    $ pagestore --release 1 trial scan
    ann hello
    bo hi there
    $ pagestore --release 1 trial unhold
    no hold

Release 3 wrote layout 1, so the return to release 1 took no downgrade. If `hold` says that there
are pages still to convert, edits convert those that they change, and `downgrade` does the rest.

## Emptying a store

`clear` removes every record and gives back the room, as an app would when its user signs out.

    $ pagestore db clear
    cleared 2 records
    $ wc -c db/*
    4096 db/pages

Every release can then open the store, and write to it with no `create`. A held store is still held.
`clear` also empties a store whose tree pages are damaged, or whose page file has the wrong size.
It needs room only for its own journal of 4,104 bytes, even if a commit is stuck for lack of room.

## Commands

`pagestore [--release N] [--kill-at STEP] STORE COMMAND`, where STORE is a folder.

| Command | What it does |
|-|-|
| `create` | Makes an empty store |
| `put KEY VALUE`, `get KEY`, `delete KEY` | Writes, prints or removes one record |
| `clear` | Removes every record, prints how many there were, and shrinks the store to 4,096 bytes, like a new one. It reads no tree page, and any hold stays |
| `run` | Makes the edits on standard input, whose lines are `put KEY VALUE`, `delete KEY` and `commit` |
| `scan` | Prints every record, in the order of their keys' bytes |
| `status` | Prints the count for each layout, which releases can open the store, and any hold. It reads no tree page |
| `blockers N` | Counts the pages that release N can't read, and names the records that are too large for it |
| `downgrade N` | Converts those pages, or names those records and refuses. If it's killed, run it again |
| `hold N` | Holds the store for release N, in place of any earlier hold, or names the records that are too large for it and refuses. It converts nothing |
| `unhold` | Removes the hold, if there is one |
| `check` | Reads every page, and compares it with the counts and the hold |

- `--release` is 3 unless you say otherwise. Release N writes layout N, and reads layouts 1 to N.
- Under a hold, an edit or a downgrade writes the held release's layout if that's older than the one
  it would have written, and that layout's record limit applies. The counts alone decide who may open
  the store, and any release that can may run `hold` or `unhold`.
- `--kill-at` ends the program at that step of writing, counting from 1. A commit's steps are saving
  its journal, overwriting each page (which the kill leaves half written), syncing, and removing the journal.
  A `clear` that has pages to give back also cuts the file, before it syncs.
- Put `--` before a key or a value that might be spelled like an option, as in `put -- "$k" "$v"`.
  Without it, a `-h` or `--help` after `put`, `get` or `delete` is bad input. For their help, run
  `pagestore STORE help put`.
- In a script and in a list of keys or records, `\xHH` is a byte and `\\` is a backslash.
- The exit code is 1 for a missing key, a blocked rollback or a refused hold, 2 for bad input, 3 if
  the release can't open the store, 4 for damage, 5 for a file error or a store that's busy or has
  been replaced, and 137 after `--kill-at`.

## Layouts

Pages have 4,096 bytes, and keys have 1 to 255. The formats are at the top of src/pages.stet,
src/headers.stet and src/journals.stet.

| Layout | Header | Added to each record | Largest key and value together | |
|-|-|-|-|-|
| 1 | 64 bytes | 8 bytes | 1,000 bytes | |
| 2 | 32 bytes | 4 bytes | 2,000 bytes | |
| 3 | 7 bytes | 3 bytes | 4,000 bytes | Stores the keys' common prefix once |

On a small Linux machine, a million records of 120 bytes load in random order in 1.6 s, and
downgrade in 0.5 s and 45 MB. Clearing them takes 0.05 s.

## Commands at the same time

Readers run together, and need no permission to write. A writer has the store to itself. A reader that
starts while a writer is waiting goes after it. Any command waits for a writer with no limit, but a
writer that has waited 30 seconds for readers says that the store is busy, changes nothing and exits 5.

You can remove a store and `create` another, or move another folder into its place, while commands
are running. Each finishes on the store that it opened, or exits 5, and leaves the new one alone.

## Limits

**Earlier builds.** A build is a version of this program itself, whichever release it acts as.
- Going back to a build from before commit cd22272 isn't supported. After a killed `clear`, its writes
  damage the store, and all that you can then do is `clear` it with this build.
- A later build that has no `clear` can't finish a killed one. It reports damage and changes nothing,
  until this build has opened the store to write.
- A build from before there were holds refuses a held store, even when `status` says that every
  release can open it. Run `unhold` before you go back to one.
- Earlier builds and this one keep each other out of a store, but only this one's readers go after a
  waiting writer.

**Pipes and waiting.** A `scan` has the store until nearly all of its output has been read.
- If a long `scan` feeds a `get` while a writer waits, the `get` stalls until that writer gives up,
  which takes up to 30 seconds. The `get` is waiting for the writer, and the writer for the `scan`.
  Save the scan's output in a file first.
- If a long `scan` feeds a `put` or a `delete` for each key, they give up after 30 seconds each. Pipe
  the edits into `run` instead, which reads all of its script before it waits for the store.
- `run` can't tell that its script was cut off between two lines, as when the program that was
  writing it has died. It commits the lines that it got.
- The order of waiting commands needs a disk whose `flock` and byte-range locks are independent.
  They are on Linux's local disks, and they aren't on NFS or a Mac's.

**Copying and restoring.** A store is its whole folder, so copy and restore `pages` and any `journal`
together.
- Stop a store's commands before you copy its files or copy over them. Do the same before you fill
  its emptied folder by hand, or by an earlier build's `create`. A running command checks for that,
  but can miss files that arrive in the instant between its check and its next change.
- Stores have no identity. So another store's journal is applied if the page file has the right size,
  and a header that's torn or has the right counts of commits and pages. For the journal of a `clear`,
  the right size is any from one page up to what that store had.
- So if you restore just `pages` after a killed `clear`, the journal that's still there can empty
  the store again, with no warning.

**Damage.**
- A disk that drops a write leaves a page that has a good checksum, but is out of date. That's noticed
  only if it contradicts a count, the tree's shape or the hold, which `get` mostly doesn't compare.
  Otherwise its old contents are read, and `check` passes. The same goes for the header, with its
  hold, and for such a page in the journal.
- If the header is out of date, `status` and `downgrade` may say that a release can open the store
  when it can't. `check` notices, and so does that release when it reads a page that's too new for it.
- `scan` and `downgrade` stop at a damaged page. The sound records after it can be had only by `get`.

**Room, memory and privacy.**
- A script, and the pages that one commit changes, are held in memory. Loading a million records of
  120 bytes in one commit takes 510 MB.
- Deleting records leaves free pages to be used again, and only `clear` gives back their room. A
  downgrade of full pages doubles the file, or more if their keys share long prefixes.
- `clear` doesn't overwrite the records' bytes. If it's killed, `status` may show no records while
  they're still in `pages`. They stay there, and take their room, until the next write.

## What's proved

The compiler proves these for every input. The proofs about a store assume that each page which is
read is undamaged, and that the journal and the page file are one store's. They cover the calls that
succeed, between one commit and the next, and are mostly about the code that a command calls.

- **Who may open a store.** A release never opens a store whose counts include a layout that it
  can't read, even one above 3. The counts of layouts 1 to 3 keep no other release out, and a
  release that's refused changes nothing. So if the counts are exact, they let in just the releases
  that can read every page.
- **The counts.** If they're exact for the file's pages, they're still exact after any page is
  added, edited, converted or freed. A commit's journal has the bytes of each changed page, the
  header with those counts, and no other page.
- **The records.** No step of a downgrade loses, changes or repeats a record, or leaves a page in use
  with no link to it. The same goes for a put or a delete, apart from the key that it edits. The
  keys in a page are always in order.
- **Splitting.** A split keeps each of a page's records or links, once and in order, and each piece
  fits or has just one of them. A record within a layout's limit fits one of its pages.
- **A refusal.** A downgrade converts and commits nothing unless its search found no record that's
  too large, and a refusal holds just what the search found. In any one page of records, the search
  names those over the target's limit, each once and with its real size, and no others.
- **A hold.** Only `hold` and `unhold` change it, and their commit changes no tree page and no
  layout's count. No other commit under a hold raises the count of a layout that the held release
  can't read. A put that succeeds is within the hold's limit. A hold is saved only if the same
  search as a downgrade's found no record that's too large.
- **A clear.** It makes one commit, which leaves no record, no page but the header, and the same hold.
  No other command's commit leaves the file with fewer pages. The journal is saved, the file is cut
  if it had other pages, the file is synced, the journal is removed and the folder is synced, in that
  order, before success is printed.
- **The bytes.** A page in any layout, a header whose counts add up and a journal each read back as
  they were written. A page or a header is decoded only if its checksum and its position are right,
  and no bytes make those two decoders panic.
- **Locks.** Neither file is read until the command has the store's lock, which is shared for a reader
  and exclusive for a writer. A journal is saved or removed only after the folder has been locked and
  then checked for the command's own page file.
- **The order of a commit.** No page is overwritten until the journal is durably saved. The journal
  is removed only after each of its pages has been written whole and in its place, and a sync has
  followed the last write. A script's commit isn't reported until all that is done, and a put, a
  delete or a step of a downgrade that failed is never committed.

`stet prove --list-claims` lists the claims, and their terms are in src/pager.stet and
src/tallies.stet.

## What's checked as it runs

The program tests each of these itself, every time, and stops if it's false.

- A page that's read has a layout that the release knows.
- A page that's written fits its layout, and has no record that's too large for the hold.
- A scan or a downgrade's search meets as many records as are counted, and the search meets as many
  pages to convert.
- The counts let the older release in before a downgrade reports success.
- A header's counts add up before it's committed, which is enough for it to read back.
- A journal matches the file's size before it's used. That's enough for it to put back every page
  that finishing it cuts off, unless it's the journal of a `clear`.

## What's only tested

- **Crashes.** The counts, the hold and the records survive a kill, a power cut or a failing disk,
  and carry over from one commit or run to the next. The proofs give the order of the steps, and not
  that the disk keeps what it was sent.
- **The commands.** Each uses the release, key and value that you gave, in a script too, and gives the
  right words and exit code. Valid edits, downgrades and holds succeed. A `-h` in place of a key or a
  value is refused.
- **The records.** A put or a delete does the right thing to its own key, a record is in the page where
  a search looks for it, and `get` and `scan` give back what was put. The count of records and the
  list of free pages are right.
- **A refusal.** The search for records that are too large reaches every page of records, and keeps
  what it found in each.
- **A hold.** Pages that needn't change are left alone, and `hold` reads no tree page if it needn't.
- **A clear.** Opening the store for it reads no tree page. It empties a page file of the wrong size,
  needs no room for a stuck commit, and leaves files that take 4,096 bytes.
- **The bytes.** The formats are the documented ones, and a checksum notices damage. The journal's
  file holds the journal, and has the page file's permissions.
- **Locks.** The lock keeps commands apart, readers go after a waiting writer, and a writer gives up
  when it should. The check for the command's own page file is right, so a command leaves alone a
  store that has replaced its own.

The tests compare generated histories with a plain map and with a recount of the file's bytes,
simulate kills, power cuts and failing disks, alone and one after another, and try stores whose
pages are out of date or contradict each other.
test/large.py sends real SIGKILLs to a store of 200,000 records, and checks the file with a reader
of its own. One test replaces the store before each of a command's file operations, and
test/races.py tries that and the order of waiting commands with real processes. Real power cuts, and
a disk that's really full, haven't been tried.

Each module's tests are beside it in src/, and those that run whole commands are in src/main.tests
and src/scenarios/. `stet test --scripts` runs them all, with the scripts in test/.
