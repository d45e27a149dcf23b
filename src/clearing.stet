// A clear, from start to end. It commits a new store's header, and differs from other commits in
// three ways:
//
//   - It doesn't need the tree pages of an unfinished commit, so it writes only that one's header.
//   - It accepts a page file of the wrong size, so it may first have to cut off an excess.
//   - Its commit shrinks the file, which `apply` does between writing the header and syncing.
part of page_file

// Commits the header of a new store, but with the same hold, and gives back the room of every page.
// It needs room only for its own journal, even if it finds an unfinished commit.
pub fn PageFile.clear(take self) {
  // It makes one commit, which leaves no page and no record, and obeys the hold.
  claim before PageFile.save_and_apply(_, header, journal) {
    header == Header { commits: old @header.commits + 1, hold: old @header.hold }
      and every id: PageId { journal.image(id) is none }
  }

  claim before PageFile.save_and_apply(_, header, _) {
    header.records == 0 and header.page_count == 1
  }

  claim PageFile.save_and_apply.calls.size <= 1
  claim never uses files except [
    PageFile.recover,
    PageFile.recover_header,
    PageFile.cut_excess,
    PageFile.save_and_apply,
    StoreFolder.sync,
  ]

  // Success isn't reported until the journal's removal is durable.
  claim if succeeds {
    PageFile.save_and_apply returned _ and StoreFolder.sync never failed
  }

  claim after PageFile.save_and_apply(_, _, _) returned _ { StoreFolder.sync called }

  // An unfinished commit that leaves only the header takes no room to finish, and finishing it
  // frees its journal's room for ours. Any other may be stuck because its tree pages don't fit.
  if @header.is_only_page() { @recover() } else { @recover_header() }

  next = @next_header(Header { hold: @header.hold })

  // The cut is part of the step that saves the journal, so a kill at that step changes nothing.
  @fuse.step()
  @cut_excess()
  @save_and_apply(next, @new_journal())

  // Otherwise a power cut could bring the journal back, and that takes room too.
  @folder.sync()
}

// Gives the file just the header of an unfinished commit, which takes no room. That commit's
// journal stays until the journal of a clear replaces it, and the file then matches either one.
fn PageFile.recover_header(edit self) {
  claim before io.File.write_at(_, at, bytes) {
    PageFile.rewind returned _
      and at == 0
      and old @unfinished is some(journal)
      and journal.image(0) is some(image)
      and image.starts_with(bytes)
  }

  claim before io.File.sync(_) {
    old @unfinished is some(journal) and was_written(old @file, 0, journal.image(0))
  }

  claim if succeeds and old @unfinished is not none { io.File.sync returned _ }
  claim never uses files except [PageFile.rewind, io.File.write_at, io.File.sync]

  if @unfinished is none { return }

  @rewind()
  @write_page(0)
  @file.sync()
  @unfinished = none
}

// Cuts off anything past the store's last page, since no journal is accepted beside such a file.
fn PageFile.cut_excess(self) {
  claim never uses files except [files.read, io.File.resize, io.File.sync]
  claim before io.File.resize(_, size) { size >= @header.page_count * page_size }

  if @file.size() <= offset_of(@header.page_count) { return }

  @file.resize(offset_of(@header.page_count))
  @file.sync()
}

// Whether the journal's commit, which ends with this header, leaves fewer pages than it found. Only
// a clear does, but not every clear. On a store that's already just a header, it has nothing to cut
// off, and its journal is like that of a hold.
fn shrinks_file(journal: Journal, header: Header) -> Bool {
  header.page_count < journal.old_page_count()
}

// Whether the commit leaves the file with every page that it had, or with nothing but this header.
spec fn keeps_all_or_none(old_page_count: u32, header: Header) -> Bool {
  header.page_count >= old_page_count or header.page_count == 1
}
