// A store's page file and its journal. This file opens and reads them, commits.stet makes and
// finishes a commit, and clearing.stet empties the store.
//
// A commit happens at the moment that its journal is saved. Its pages are then overwritten in
// place, and the journal is removed. If a kill comes in between, readers take those pages from the
// journal, and the next writer finishes the job. The header is one of those pages, so its counts
// always belong to the pages that are read with it.
part commits, clearing

import io
import system { Disk }
import ./folders { StoreFolder }
import ./fuse { Fuse }
import ./headers { Header }
import ./journals { Journal }
import ./layouts { page_size }
import ./seals { Damaged, PageId, damaged_page }
import ./turns

// `clearing` is for a writer that will only clear the store, and so needs none of its tree pages.
pub type Access = reading | writing | clearing

// `header` is that of the last commit, and `unfinished` is that commit if `file` may lack it.
pub type PageFile {
  folder: StoreFolder,
  file: io.File,
  pub readonly header: Header,
  unfinished: Journal?,
  fuse: Fuse,
}

pub fn create(folder: Path) { folders.create(folder, headers.encode(Header {})) }

// Waits for this run's turn, as turns.stet describes. It changes nothing.
pub fn open(folder_path: Path, access: Access, fuse: Fuse = Fuse(none)) -> PageFile {
  claim never uses files except [
    files.read,
    io.open_to_write,
    io.Folder.open_to_edit,
    io.File.lock,
    io.File.unlock,
    Disk.lock,
  ]

  claim before io.open_to_write(_, create) { not create }

  // Neither file is read before the lock is held, and only readers share that.
  claim before read_journal(_) { has_turn(access) }
  claim before read_image(_, _) { has_turn(access) }
  claim before io.File.lock(_, _, is_shared) {
    if access is :reading { is_shared }
  }

  // The header, and so the counts, come from the journal if there is one, and else from page 0.
  claim if succeeds {
    any read_journal(from) returned found {
      identical(from, result.folder) and identical(found, result.unfinished)
    }
  }

  claim if succeeds {
    if result.unfinished is some(journal) {
      journal.image(0) is some(image) and headers.decode(image) == result.header
    } else {
      any read_image(_, id) returned image {
        id == 0 and image.size == page_size and headers.decode(image) == result.header
      }
    }
  }

  // A journal is accepted only if it has every page that `recover` would cut off the file, or else
  // clears the store.
  claim if succeeds and result.unfinished is some(journal) {
    any io.File.size(_) returned size { has_added_pages(journal, size) }
  }

  claim if succeeds and result.unfinished is some(journal) {
    keeps_all_or_none(journal.old_page_count(), result.header)
  }

  path = folders.pages_path(folder_path)
  file = if access is :reading { io.open(path) } else { io.open_to_write(path, create: false) }
  if access is :reading { turns.wait_to_read(file) } else { turns.wait_to_write(file) }

  folder = StoreFolder(folder_path, file)
  unfinished = read_journal(folder)
  header = if unfinished is some(journal) {
    header_after(file, journal)
  } else {
    header_in(file, access)
  }

  PageFile { folder, file, header, unfinished, fuse }
}

spec fn has_turn(access: Access) -> Bool {
  if access is :reading { turns.wait_to_read returned _ } else { turns.wait_to_write returned _ }
}

// Whether the journal has each page that a file of this size has beyond those from before the
// commit.
spec fn has_added_pages(journal: Journal, file_size: Size) -> Bool {
  every id in Int(journal.old_page_count())..file_size.ceil_div(page_size) {
    u32.of(id) is some(page) and journal.image(page) is not none
  }
}

fn read_journal(folder: StoreFolder) -> Journal? { journals.decode(try folder.read_journal()) }

fn header_in(file: io.File, access: Access) -> Header {
  header = headers.decode(read_image(file, 0))
  if access is not :clearing and file.size() != offset_of(header.page_count) {
    fail Damaged { problem: "the page file should have exactly {header.page_count} pages" }
  }

  header
}

fn header_after(file: io.File, journal: Journal) -> Header {
  header = headers.decode(journal.image(0) else fail foreign_journal())
  if not could_have_left(journal, header, file.size()) { fail foreign_journal() }

  // The file's own header may be torn. If it isn't, it shows whether someone has restored just one
  // of the two files from a backup.
  // That header may count a later layout, whose last pages the journal replaces.
  stored = read_image(file, 0) catch Damaged(_) { return header }
  (commits, page_count) = headers.commits_and_pages_in(stored) catch Damaged(_) { return header }
  is_previous = commits + 1 == header.commits and page_count == journal.old_page_count()
  if not is_previous and journal.image(0) != stored[..] { fail foreign_journal() }
  header
}

// Whether the journal's commit, which ends with this header, could have left a file of this size.
fn could_have_left(journal: Journal, header: Header, file_size: Size) -> Bool {
  claim if result { has_added_pages(journal, file_size) }
  claim if result { keeps_all_or_none(journal.old_page_count(), header) }

  for id in journal.old_page_count()..header.page_count {
    if journal.image(id) is none { return false }
  }

  // The file is on its way from one size to the other, and only a clear makes it smaller.
  (before, after) = (offset_of(journal.old_page_count()), offset_of(header.page_count))
  is_on_its_way = if shrinks_file(journal, header) {
    header.is_only_page() and after <= file_size <= before
  } else {
    before <= file_size <= after
  }

  is_on_its_way and journal.page_ids().all(id => id < header.page_count)
}

fn foreign_journal() -> Damaged {
  Damaged { problem: "the journal doesn't belong to the page file" }
}

fn offset_of(id: PageId) -> Size { Int(id) * page_size }

fn read_image(file: io.File, id: PageId) -> List<u8> {
  file.read_exact(offset_of(id), page_size)
    else fail damaged_page(id, "is past the end of the file")
}

pub fn PageFile.read(self, id: PageId) -> List<u8> {
  claim never uses files except [files.read]

  // A page in an unfinished commit comes from the journal, and any other from its place in the
  // file.
  claim if @unfinished is some(journal) and journal.image(id) is some(image) {
    succeeds and result == image
  } else if succeeds {
    any io.File.read_exact(_, at, size) returned got {
      at == id * page_size and size == page_size and got == result
    }
  }

  if @unfinished is some(journal) and journal.image(id) is some(image) { return copy image }
  read_image(@file, id)
}
