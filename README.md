# pagestore

A tree store whose pages can be in any of three layouts at once. It converts a page in place when
it's written, counts how many use each layout, and so knows exactly when an older release can open
it. A downgrade converts pages back, and splits those that no longer fit.

Build it with `stet build -o pagestore`, and put it on your PATH.

## A rollback

    $ pagestore db create
    $ pagestore --release 1 db put ann hello
    $ pagestore --release 3 db put photo "$(printf '%01500d' 0)"
    $ pagestore --release 1 db get ann
    pagestore: release 1 can't open this store, which has 1 page in layout 3
    $ pagestore db downgrade 1
    too large: photo has 1505 bytes, and layout 1 takes at most 1000
    pagestore: the downgrade wasn't started, because 1 record can't fit
    $ printf 'delete photo\nput bo hi there\n' | pagestore db run
    committed 1
    $ pagestore db blockers 1
    1 page to convert for release 1, and 0 of them to split
    $ pagestore --kill-at 3 db downgrade 1; echo $?
    137
    $ pagestore db status
    records: 2
    layout 1: 1 page
    layout 2: 0 pages
    layout 3: 0 pages
    free: 0 pages
    release 1: can open it
    release 2: can open it
    release 3: can open it
    $ pagestore --release 1 db scan
    ann hello
    bo hi there

That kill tore a page, but the commit was already in the journal, so the downgrade stands.

## Commands

`pagestore [--release N] [--kill-at STEP] STORE COMMAND`, where STORE is a folder.

| Command | What it does |
|-|-|
| `create` | Makes an empty store |
| `put KEY VALUE`, `get KEY`, `delete KEY` | Writes, prints or removes one record |
| `run` | Makes the edits on standard input, whose lines are `put KEY VALUE`, `delete KEY` and `commit` |
| `scan` | Prints every record, in the order of their keys' bytes |
| `status` | Prints the count for each layout, and which releases can open the store. It reads no tree page |
| `blockers N` | Counts the pages that release N can't read, and names the records that are too large for it |
| `downgrade N` | Converts those pages, or names those records and refuses. If it's killed, run it again |
| `check` | Reads every page, and compares it with the counts |

- `--release` is 3 unless you say otherwise. Release N writes layout N, and reads layouts 1 to N.
- `--kill-at` ends the program at that step of writing, counting from 1. A commit's steps are saving
  its journal, overwriting each page (which the kill leaves half written), syncing, and removing the journal.
- In a script and in a list of keys or records, `\xHH` is a byte and `\\` is a backslash.
- The exit code is 1 for a missing key or a blocked rollback, 2 for bad input, 3 if the release can't
  open the store, 4 for damage, 5 for a file error, and 137 after `--kill-at`.

## Layouts

Pages have 4,096 bytes, and keys have 1 to 255. The formats are at the top of src/pages.stet,
src/headers.stet and src/journals.stet.

| Layout | Header | Added to each record | Largest key and value together | |
|-|-|-|-|-|
| 1 | 64 bytes | 8 bytes | 1,000 bytes | |
| 2 | 32 bytes | 4 bytes | 2,000 bytes | |
| 3 | 7 bytes | 3 bytes | 4,000 bytes | Stores the keys' common prefix once |

On a small Linux machine, a million records of 120 bytes load in random order in 1.6 s, and
downgrade in 0.5 s and 45 MB. A script, and the pages that one commit changes, are held in memory,
so that load takes 510 MB.

## What's proved, and what isn't

Proved:
- A release never has a store open whose counts include a layout that it can't read. It's refused
  for its counts only in that case, and then doesn't apply the journal. If the counts are exact,
  that lets in just the releases that can read every page.
- The arithmetic for one page's change of layout keeps the counts exact.
- Splitting a node keeps every cell, once and in order, and each piece fits or is a single cell.
- A downgrade converts and commits nothing unless its search found no record that's too large. In
  any one leaf, the search names every such record.
- A commit overwrites no page until its journal is saved, and the journal is removed only after a
  sync of the pages.

Checked as it runs: each page's checksum, position and layout as it's read, that each page fits its
layout as it's written, and that the counts admit the target before a downgrade reports success.

Only tested: that every page's change is counted, that the counts and records survive kills, that
the search reaches every leaf, the tree's edits (so that a whole downgrade keeps every record), the
byte formats, and locking. The tests compare generated histories with a plain map and with a recount
of the file's bytes, and simulate kills, power cuts and failing disks. test/large.py sends real
SIGKILLs to a store of 200,000 records, and checks the file with a reader of its own.
