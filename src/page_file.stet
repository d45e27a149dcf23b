// A store's page file and its journal.
//
// A commit happens at the moment that its journal is saved. Its pages are then overwritten in
// place, and the journal is removed. If a kill comes in between, readers take those pages from the
// journal, and the next writer finishes the job. The header is one of those pages, so its counts
// always belong to the pages that are read with it.
//
// A commit that clears the store also cuts the file down to its header, before the journal goes.
import io
import ./folders { Replaced, StoreFolder }
import ./fuse { Fuse }
import ./headers { Header }
import ./journals { Journal }
import ./layouts { page_size }
import ./seals { Damaged, PageId, damaged_page }
import ./turns

// `clearing` is for a writer that will only clear the store, and so needs none of its tree pages.
pub type Access = reading | writing | clearing

// `header` is that of the last commit, and `unfinished` is that commit if `file` may lack it.
pub type PageFile {
  folder: StoreFolder,
  file: io.File,
  pub readonly header: Header,
  unfinished: Journal?,
  fuse: Fuse,
}

// The commit has happened, but only the journal has all of it.
pub data Unfinished { cause: io.Error }

pub fn create(folder: Path) { folders.create(folder, headers.encode(Header {})) }

// Waits for this run's turn, as turns.stet describes. It changes nothing.
pub fn open(path: Path, access: Access, fuse: Fuse = Fuse(none)) -> PageFile {
  claim io.File.write_at never called, io.File.resize never called
  claim io.save_with never called, io.remove never called, io.rename never called
  claim io.Folder.create_new never called, io.Folder.remove never called
  claim io.Folder.rename never called

  // Neither file is read before the lock is held, and only readers share that.
  claim before read_journal(_) { has_turn(access) }
  claim before read_image(_, _) { has_turn(access) }
  claim before io.File.lock(_, _, is_shared) {
    if access is :reading { is_shared }
  }

  // The header, and so the counts, come from the journal if there is one, and else from page 0.
  claim if succeeds {
    any read_journal(from) returned found {
      identical(from, result.folder) and identical(found, result.unfinished)
    }
  }

  claim if succeeds {
    if result.unfinished is some(journal) {
      journal.image(0) is some(image) and headers.decode(image) == result.header
    } else {
      any read_image(_, id) returned image {
        id == 0 and image.size == page_size and headers.decode(image) == result.header
      }
    }
  }

  // A journal is accepted only if it has every page that `recover` would cut off the file, or else
  // clears the store.
  claim if succeeds and result.unfinished is some(journal) {
    any io.File.size(_) returned size { has_added_pages(journal, size) }
  }

  claim if succeeds and result.unfinished is some(journal) {
    keeps_all_or_none(journal.old_page_count(), result.header)
  }

  pages = folders.pages_path(path)
  file = if access is :reading { io.open(pages) } else { io.open_to_write(pages, create: false) }
  if access is :reading { turns.wait_to_read(file) } else { turns.wait_to_write(file) }

  folder = StoreFolder(path, file)
  unfinished = read_journal(folder)
  header = if unfinished is some(journal) {
    header_after(file, journal)
  } else {
    header_in(file, access)
  }

  PageFile { folder, file, header, unfinished, fuse }
}

spec fn has_turn(access: Access) -> Bool {
  if access is :reading { turns.wait_to_read returned _ } else { turns.wait_to_write returned _ }
}

// Whether the journal has each page that a file of this size has beyond those from before the
// commit.
spec fn has_added_pages(journal: Journal, file_size: Size) -> Bool {
  every id in Int(journal.old_page_count())..file_size.ceil_div(page_size) {
    u32.of(id) is some(page) and journal.image(page) is not none
  }
}

// Whether the commit leaves the file with every page that it had, or with nothing but this header.
spec fn keeps_all_or_none(old_page_count: u32, header: Header) -> Bool {
  header.page_count >= old_page_count or header.page_count == 1
}

fn read_journal(folder: StoreFolder) -> Journal? { journals.decode(try folder.read_journal()) }

fn header_in(file: io.File, access: Access) -> Header {
  header = headers.decode(read_image(file, 0))
  if access is not :clearing and file.size() != offset_of(header.page_count) {
    fail Damaged { problem: "the page file should have exactly {header.page_count} pages" }
  }

  header
}

fn header_after(file: io.File, journal: Journal) -> Header {
  header = headers.decode(journal.image(0) else fail foreign_journal())
  if not could_have_left(journal, header, file.size()) { fail foreign_journal() }

  // The file's own header may be torn. If it isn't, it shows whether someone has restored just one
  // of the two files from a backup.
  // That header may count a later layout, whose last pages the journal replaces.
  stored = read_image(file, 0) catch Damaged(_) { return header }
  (commits, page_count) = headers.commits_and_pages_in(stored) catch Damaged(_) { return header }
  is_previous = commits + 1 == header.commits and page_count == journal.old_page_count()
  if not is_previous and journal.image(0) != stored[..] { fail foreign_journal() }
  header
}

// Whether the journal's commit, which ends with this header, could have left a file of this size.
fn could_have_left(journal: Journal, header: Header, file_size: Size) -> Bool {
  claim if result { has_added_pages(journal, file_size) }
  claim if result { keeps_all_or_none(journal.old_page_count(), header) }

  for id in journal.old_page_count()..header.page_count {
    if journal.image(id) is none { return false }
  }

  // The file is on its way from one size to the other, and only a clear makes it smaller.
  (before, after) = (offset_of(journal.old_page_count()), offset_of(header.page_count))
  is_on_its_way = if shrinks_file(journal, header) {
    header.is_only_page() and after <= file_size <= before
  } else {
    before <= file_size <= after
  }

  is_on_its_way and journal.page_ids().all(id => id < header.page_count)
}

// Whether the journal's commit, which ends with this header, leaves fewer pages than it found. Only
// a clear does, but not every clear. On a store that's already just a header, it has nothing to cut
// off, and its journal is like that of a hold.
fn shrinks_file(journal: Journal, header: Header) -> Bool {
  header.page_count < journal.old_page_count()
}

fn foreign_journal() -> Damaged {
  Damaged { problem: "the journal doesn't belong to the page file" }
}

fn offset_of(id: PageId) -> Size { Int(id) * page_size }

fn read_image(file: io.File, id: PageId) -> List<u8> {
  file.read_exact(offset_of(id), page_size)
    else fail damaged_page(id, "is past the end of the file")
}

pub fn PageFile.read(self, id: PageId) -> List<u8> {
  claim never uses files except [files.read]

  // A page in an unfinished commit comes from the journal, and any other from its place in the
  // file.
  claim if @unfinished is some(journal) and journal.image(id) is some(image) {
    succeeds and result == image
  } else if succeeds {
    any io.File.read_exact(_, at, size) returned got {
      at == id * page_size and size == page_size and got == result
    }
  }

  if @unfinished is some(journal) and journal.image(id) is some(image) { return copy image }
  read_image(@file, id)
}

// Finishes the commit that an earlier run left, if there is one. A writer has to start with this,
// unless it clears the store.
pub fn PageFile.recover(edit self) {
  claim before PageFile.rewind(file) { file.has_same_commit(old self) }
  claim before PageFile.apply(file) {
    file.has_same_commit(old self) and PageFile.rewind returned _
  }

  claim if succeeds and old @unfinished is not none { PageFile.apply returned _ }
  claim never uses files except [PageFile.rewind, PageFile.apply]

  if @unfinished is none { return }

  @rewind()
  @apply()
}

spec fn PageFile.has_same_commit(self, other: PageFile) -> Bool {
  identical(@unfinished, other.unfinished) and @header == other.header
}

fn PageFile.journal(self) -> read Journal {
  proved require @unfinished is not none

  @unfinished else panic("a commit is unfinished")
}

// Undoes what the unfinished commit has done to the file's size.
fn PageFile.rewind(self) {
  proved require @unfinished is not none

  claim before io.File.resize(_, _) { StoreFolder.sync returned _ }
  claim before io.File.resize(_, size) {
    if @header.page_count < @journal().old_page_count() {
      size == @header.page_count * page_size + 1
    } else {
      size == @journal().old_page_count() * page_size
    }
  }

  claim if succeeds { io.File.resize returned _ }
  claim never uses files except [StoreFolder.sync, io.File.resize]

  // The earlier run may have been killed before the journal's name was durable.
  @folder.sync()

  if shrinks_file(@journal(), @header) {
    // If its sync failed, the blocks that it cut off may stay on the disk unless there's something
    // to cut off anew. One byte will do for that, and there may be no room for more.
    @file.resize(offset_of(@header.page_count) + 1)
  } else {
    // If its sync failed, the blocks that it added may never be saved unless they're added anew.
    @file.resize(offset_of(@journal().old_page_count()))
  }
}

// Gives the file just the header of an unfinished commit, which takes no room. That commit's
// journal stays until the journal of a clear replaces it, and the file then matches either one.
fn PageFile.recover_header(edit self) {
  claim before io.File.write_at(_, at, bytes) {
    PageFile.rewind returned _
      and at == 0
      and old @unfinished is some(journal)
      and journal.image(0) is some(image)
      and image.starts_with(bytes)
  }

  claim before io.File.sync(_) {
    old @unfinished is some(journal) and was_written(old @file, 0, journal.image(0))
  }

  claim if succeeds and old @unfinished is not none { io.File.sync returned _ }
  claim never uses files except [PageFile.rewind, io.File.write_at, io.File.sync]

  if @unfinished is none { return }

  @rewind()
  @write_page(0)
  @file.sync()
  @unfinished = none
}

// Returns an empty journal, for the pages of the next commit.
pub fn PageFile.new_journal(self) -> Journal { Journal(@header.page_count) }

// Makes the header and the journal's pages durable, all or none. It never makes the file shorter.
pub fn PageFile.commit(edit self, header: Header, take journal: Journal) {
  require @unfinished is none
  proved require journal.old_page_count() == @header.page_count
  proved require header.page_count >= @header.page_count

  claim before PageFile.save_and_apply(_, next, saved) {
    next == Header { ..header, commits: old @header.commits + 1 } and identical(saved, old journal)
  }

  claim if succeeds { PageFile.save_and_apply returned _ }
  claim never uses files except [PageFile.save_and_apply]

  next = @next_header(header)
  @fuse.step()
  @save_and_apply(next, journal)
}

// Returns the header as the next commit saves it, which is with one more commit counted.
fn PageFile.next_header(self, header: Header) -> Header {
  // An edit gets here with such a header if it followed a damaged link.
  if not headers.adds_up(header) { fail damaged_page(0, "miscounts the tree or the free list") }

  commits = Size.of(@header.commits + 1) else fail damaged_page(0, "counts too many commits")
  Header { ..header, commits }
}

fn PageFile.save_and_apply(edit self, header: Header, take journal: Journal) {
  require @unfinished is none
  proved require journal.old_page_count() == @header.page_count
  proved require keeps_all_or_none(@header.page_count, header), headers.adds_up(header)

  // No page is overwritten until the journal is saved, and success isn't reported before that.
  claim before PageFile.apply(_) { StoreFolder.save_journal returned _ }
  claim if succeeds {
    StoreFolder.save_journal returned _ and PageFile.apply returned _
  }

  claim never uses files except [StoreFolder.save_journal, PageFile.apply]

  // The counts go in the same journal as their pages, and that's the one that's applied.
  claim before StoreFolder.save_journal(_, saved) {
    every id: PageId {
      if id == 0 {
        saved.image(0) == headers.encode(header)
      } else {
        saved.image(id) == (old journal).image(id)
      }
    }
  }

  claim before PageFile.apply(file) {
    last StoreFolder.save_journal(_, saved) returned _
      and identical(file.unfinished, some(saved))
      and file.header == header
  }

  // No commit locks the next run out: the header that it saves is one that `open` accepts.
  claim before StoreFolder.save_journal(_, saved) {
    saved.image(0) is some(image)
      and headers.decode(image).census == header.census
      and headers.decode(image).hold == header.hold
  }

  journal.add(headers.encode(header))
  @folder.save_journal(journal)

  // The commit has now happened, whatever fails next.
  @header = header
  @unfinished = journal
  @apply() catch failure {
    match failure {
      // The sync of a page file that has been removed says that it's missing.
      Replaced(_) | io.Error { reason: :missing, .. } => fail Replaced {}
      io.Error(cause) => fail Unfinished { cause }
    }
  }
}

// Cuts off anything past the store's last page, since no journal is accepted beside such a file.
fn PageFile.cut_excess(self) {
  claim never uses files except [files.read, io.File.resize, io.File.sync]
  claim before io.File.resize(_, size) { size >= @header.page_count * page_size }

  if @file.size() <= offset_of(@header.page_count) { return }

  @file.resize(offset_of(@header.page_count))
  @file.sync()
}

// Commits the header of a new store, but with the same hold, and gives back the room of every page.
// It needs room only for its own journal, even if it finds an unfinished commit.
pub fn PageFile.clear(take self) {
  // It makes one commit, which leaves no page and no record, and obeys the hold.
  claim before PageFile.save_and_apply(_, header, journal) {
    header == Header { commits: old @header.commits + 1, hold: old @header.hold }
      and every id: PageId { journal.image(id) is none }
  }

  claim before PageFile.save_and_apply(_, header, _) {
    header.records == 0 and header.page_count == 1
  }

  claim PageFile.save_and_apply.calls.size <= 1
  claim never uses files except [
    PageFile.recover,
    PageFile.recover_header,
    PageFile.cut_excess,
    PageFile.save_and_apply,
    StoreFolder.sync,
  ]

  // Success isn't reported until the journal's removal is durable.
  claim if succeeds {
    PageFile.save_and_apply returned _ and StoreFolder.sync never failed
  }

  claim after PageFile.save_and_apply(_, _, _) returned _ { StoreFolder.sync called }

  // An unfinished commit that leaves only the header takes no room to finish, and finishing it
  // frees its journal's room for ours. Any other may be stuck because its tree pages don't fit.
  if @header.is_only_page() { @recover() } else { @recover_header() }

  next = @next_header(Header { hold: @header.hold })

  // The cut is part of the step that saves the journal, so a kill at that step changes nothing.
  @fuse.step()
  @cut_excess()
  @save_and_apply(next, @new_journal())

  // Otherwise a power cut could bring the journal back, and that takes room too.
  @folder.sync()
}

spec fn was_written(file: io.File, id: PageId, image: [u8]?) -> Bool {
  any io.File.write_at(written, at, bytes) returned _ {
    written.name == file.name and at == id * page_size and image == bytes
  }
}

// Finishes the unfinished commit, by putting its pages in the file and removing its journal.
fn PageFile.apply(edit self) {
  proved require @unfinished is not none

  spec journal = old @journal()
  spec page_count = old @header.page_count

  // The journal stays until each of its pages has been written whole and in its place, and a sync
  // has followed the last write.
  claim before StoreFolder.remove_journal(_) {
    every id in journal.page_ids() { was_written(old @file, id, journal.image(id)) }
  }

  claim before StoreFolder.remove_journal(_) {
    io.File.sync returned _ and io.File.write_at never failed
  }

  claim before io.File.write_at(_, _, _) { io.File.sync never called }
  claim before io.File.sync(synced) { synced.name == old @file.name }
  claim if succeeds { StoreFolder.remove_journal returned _ }
  claim never uses files except [
    io.File.write_at,
    io.File.resize,
    io.File.sync,
    StoreFolder.remove_journal,
  ]

  // If the commit leaves fewer pages, the file is cut to just those before the sync. Otherwise it
  // isn't cut at all.
  claim before io.File.sync(_) {
    if page_count < journal.old_page_count() { io.File.resize returned _ }
  }

  claim before io.File.resize(cut, size) {
    page_count < journal.old_page_count()
      and cut.name == old @file.name
      and size == page_count * page_size
  }

  claim before io.File.resize(_, _) { io.File.sync never called }

  // Nothing else is written, apart from the first half of a page when a kill is rehearsed.
  claim before io.File.write_at(_, at, bytes) {
    any id in journal.page_ids() {
      at == id * page_size and journal.image(id) is some(image) and image.starts_with(bytes)
    }
  }

  for id in @journal().page_ids() { @write_page(id) }

  if shrinks_file(@journal(), @header) {
    @fuse.step()
    @file.resize(offset_of(@header.page_count))
  }

  @fuse.step()
  @file.sync()

  // If a power cut brings the journal back, applying it again does no harm.
  @fuse.step()
  @folder.remove_journal()
  @unfinished = none
}

fn PageFile.write_page(edit self, id: PageId) {
  image = @unfinished?.image(id) else panic("a journal has its header, and the pages that it lists")

  // A kill here leaves a torn page, which is the worst that a real one could do.
  @fuse.step_with(() => @file.write_at(offset_of(id), image[..page_size / 2]))
  @file.write_at(offset_of(id), image)
}
