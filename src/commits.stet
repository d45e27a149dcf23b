// A commit, from start to end. Each of these is a step that --kill-at counts:
//
//   - Save the journal. The commit has then happened, and is the page file's unfinished one.
//   - Overwrite each of its pages, starting with the header.
//   - Sync the page file.
//   - Remove the journal.
//
// If a run stops after the first, the next writer's `recover` takes all of the others again. So it
// may also have to finish a clear, whose one extra step is in `apply`.
part of page_file

// The commit has happened, but only the journal has all of it.
pub data Unfinished { cause: io.Error }

// Returns an empty journal, for the pages of the next commit.
pub fn PageFile.new_journal(self) -> Journal { Journal(@header.page_count) }

// Makes the header and the journal's pages durable, all or none. It never makes the file shorter.
pub fn PageFile.commit(edit self, header: Header, take journal: Journal) {
  require @unfinished is none
  proved require journal.old_page_count() == @header.page_count
  proved require header.page_count >= @header.page_count

  claim before PageFile.save_and_apply(_, next, saved) {
    next == Header { ..header, commits: old @header.commits + 1 } and identical(saved, old journal)
  }

  claim if succeeds { PageFile.save_and_apply returned _ }
  claim never uses files except [PageFile.save_and_apply]

  next = @next_header(header)
  @fuse.step()
  @save_and_apply(next, journal)
}

// Returns the header as the next commit saves it, which is with one more commit counted.
fn PageFile.next_header(self, header: Header) -> Header {
  // An edit gets here with such a header if it followed a damaged link.
  if not headers.adds_up(header) { fail damaged_page(0, "miscounts the tree or the free list") }

  commits = Size.of(@header.commits + 1) else fail damaged_page(0, "counts too many commits")
  Header { ..header, commits }
}

fn PageFile.save_and_apply(edit self, header: Header, take journal: Journal) {
  require @unfinished is none
  proved require journal.old_page_count() == @header.page_count
  proved require keeps_all_or_none(@header.page_count, header), headers.adds_up(header)

  // No page is overwritten until the journal is saved, and success isn't reported before that.
  claim before PageFile.apply(_) { StoreFolder.save_journal returned _ }
  claim if succeeds {
    StoreFolder.save_journal returned _ and PageFile.apply returned _
  }

  claim never uses files except [StoreFolder.save_journal, PageFile.apply]

  // The counts go in the same journal as their pages, and that's the one that's applied.
  claim before StoreFolder.save_journal(_, saved) {
    every id: PageId {
      if id == 0 {
        saved.image(0) == headers.encode(header)
      } else {
        saved.image(id) == (old journal).image(id)
      }
    }
  }

  claim before PageFile.apply(file) {
    last StoreFolder.save_journal(_, saved) returned _
      and identical(file.unfinished, some(saved))
      and file.header == header
  }

  // No commit locks the next run out: the header that it saves is one that `open` accepts.
  claim before StoreFolder.save_journal(_, saved) {
    saved.image(0) is some(image)
      and headers.decode(image).census == header.census
      and headers.decode(image).hold == header.hold
  }

  journal.add(headers.encode(header))
  @folder.save_journal(journal)

  // The commit has now happened, whatever fails next.
  @header = header
  @unfinished = journal
  folders.missing_as_replaced(() => @apply()) catch io.Error(cause) { fail Unfinished { cause } }
}

// Finishes the unfinished commit, by putting its pages in the file and removing its journal.
fn PageFile.apply(edit self) {
  proved require @unfinished is not none

  spec journal = old @journal()
  spec page_count = old @header.page_count

  // The journal stays until each of its pages has been written whole and in its place, and a sync
  // has followed the last write.
  claim before StoreFolder.remove_journal(_) {
    every id in journal.page_ids() { was_written(old @file, id, journal.image(id)) }
  }

  claim before StoreFolder.remove_journal(_) {
    io.File.sync returned _ and io.File.write_at never failed
  }

  claim before io.File.write_at(_, _, _) { io.File.sync never called }
  claim before io.File.sync(synced) { synced.name == old @file.name }
  claim if succeeds { StoreFolder.remove_journal returned _ }
  claim never uses files except [
    io.File.write_at,
    io.File.resize,
    io.File.sync,
    StoreFolder.remove_journal,
  ]

  // If the commit leaves fewer pages, the file is cut to just those before the sync. Otherwise it
  // isn't cut at all.
  claim before io.File.sync(_) {
    if page_count < journal.old_page_count() { io.File.resize returned _ }
  }

  claim before io.File.resize(cut, size) {
    page_count < journal.old_page_count()
      and cut.name == old @file.name
      and size == page_count * page_size
  }

  claim before io.File.resize(_, _) { io.File.sync never called }

  // Nothing else is written, apart from the first half of a page when a kill is rehearsed.
  claim before io.File.write_at(_, at, bytes) {
    any id in journal.page_ids() {
      at == id * page_size and journal.image(id) is some(image) and image.starts_with(bytes)
    }
  }

  for id in @journal().page_ids() { @write_page(id) }

  if shrinks_file(@journal(), @header) {
    @fuse.step()
    @file.resize(offset_of(@header.page_count))
  }

  @fuse.step()
  @file.sync()

  // If a power cut brings the journal back, applying it again does no harm.
  @fuse.step()
  @folder.remove_journal()
  @unfinished = none
}

spec fn was_written(file: io.File, id: PageId, image: [u8]?) -> Bool {
  any io.File.write_at(written, at, bytes) returned _ {
    written.name == file.name and at == id * page_size and image == bytes
  }
}

fn PageFile.write_page(edit self, id: PageId) {
  image = @unfinished?.image(id) else panic("a journal has its header, and the pages that it lists")

  // A kill here leaves a torn page, which is the worst that a real one could do.
  @fuse.step_with(() => @file.write_at(offset_of(id), image[..page_size / 2]))
  @file.write_at(offset_of(id), image)
}

fn PageFile.journal(self) -> read Journal {
  proved require @unfinished is not none

  @unfinished else panic("a commit is unfinished")
}

// Finishes the commit that an earlier run left, if there is one. A writer has to start with this,
// unless it clears the store.
pub fn PageFile.recover(edit self) {
  claim before PageFile.rewind(file) { file.has_same_commit(old self) }
  claim before PageFile.apply(file) {
    file.has_same_commit(old self) and PageFile.rewind returned _
  }

  claim if succeeds and old @unfinished is not none { PageFile.apply returned _ }
  claim never uses files except [PageFile.rewind, PageFile.apply]

  if @unfinished is none { return }

  @rewind()
  @apply()
}

spec fn PageFile.has_same_commit(self, other: PageFile) -> Bool {
  identical(@unfinished, other.unfinished) and @header == other.header
}

// Undoes what the unfinished commit has done to the file's size.
fn PageFile.rewind(self) {
  proved require @unfinished is not none

  claim before io.File.resize(_, _) { StoreFolder.sync returned _ }
  claim before io.File.resize(_, size) {
    if @header.page_count < @journal().old_page_count() {
      size == @header.page_count * page_size + 1
    } else {
      size == @journal().old_page_count() * page_size
    }
  }

  claim if succeeds { io.File.resize returned _ }
  claim never uses files except [StoreFolder.sync, io.File.resize]

  // The earlier run may have been killed before the journal's name was durable.
  @folder.sync()

  if shrinks_file(@journal(), @header) {
    // If its sync failed, the blocks that it cut off may stay on the disk unless there's something
    // to cut off anew. One byte will do for that, and there may be no room for more.
    @file.resize(offset_of(@header.page_count) + 1)
  } else {
    // If its sync failed, the blocks that it added may never be saved unless they're added anew.
    @file.resize(offset_of(@journal().old_page_count()))
  }
}
