// An open store, as one release sees it. Every page is written through here, so this is where
// pages are converted, and where the census is kept.
import io
import ./census { Census }
import ./fuse { Fuse }
import ./headers { Header }
import ./layouts { Layout, Release, can_read, written_by, written_under }
import ./nodes { Node }
import ./page_file { Access, PageFile }
import ./pages { Page, is_image_of }
import ./seals { Damaged, PageId, damaged_page }

const max_unchanged_cached = 4096

// `header` includes the changes that haven't been committed. Their pages stay in `cache`.
pub type Pager {
  file: PageFile,
  pub readonly release: Release,
  pub readonly write_layout: Layout,
  pub readonly header: Header,
  cache: Map<PageId, Page> = Map(),
  changed: Set<PageId> = Set(),
}
  // No release has a store open that counts a page which it can't read.
  claim @header.census.admits(@release)
  claim can_read(@release, @write_layout)
  // The hold is the saved one, and its release can read every page that's written. So no change
  // since the last commit has added to the pages that it can't read.
  claim obeys_hold(@file.header, @header)
  claim if @header.hold is some(held) { can_read(held, @write_layout) }
  // No change takes a page off the file.
  claim @header.page_count >= @file.header.page_count
  claim every id in @changed { @cache.has(id) }
  claim every id, _ in @cache { id < @header.page_count }
  // Whatever pages the file holds, counts that were exact for them stay exact through any change.
  claim every pub method except [commit] {
    every file: List<Page> {
      if succeeds and was_read_from(file) and (old self).agrees_with(file) {
        @agrees_with(file) and if (old self).counts_exactly(file) { @counts_exactly(file) }
      }
    }
  }

// Whether the hold is as it was, and its release has no more pages that it can't read.
pub spec fn obeys_hold(before: Header, after: Header) -> Bool {
  after.hold == before.hold
    and if before.hold is some(held) {
      every layout: Layout {
        can_read(held, layout) or after.census.count(layout) <= before.census.count(layout)
      }
    }
}

// So once the held release can open the store, it still can after any commit that obeys the hold.
pub proof fn a_hold_keeps_the_way_back(before: Header, after: Header, held: Release) {
  require before.hold == held, obeys_hold(before, after)
  claim after.census.unreadable_pages(held) <= before.census.unreadable_pages(held)
  claim if before.census.admits(held) { after.census.admits(held) }
}

// Claims can't read the file, so they're about any list of pages, `file`, that it might hold. This
// says that each page which has been read was the one in that list.
pub spec fn was_read_from(file: [Page]) -> Bool {
  every PageFile.read(_, id) returned image {
    file.get(id) is some(page) and is_image_of(image, id, page)
  }
}

// Whether the cached pages that haven't changed are the file's.
pub spec fn Pager.agrees_with(self, file: [Page]) -> Bool {
  every id, page in @cache { @changed.has(id) or file.get(id) == page }
}

// The pages that the file would hold after a commit. The header's place counts as a free page.
pub spec fn Pager.pages_over(self, file: [Page]) -> [Page] {
  claim result.size == @header.page_count

  range_list(0, Int(@header.page_count)).map(id => page_over(file, @cache, @changed, id))
}

// The node in a page that has just been read.
pub spec fn Pager.cached_node(self, id: PageId) -> Node {
  if @cache.get(id) is some(:tree(_, node)) { node } else { Node(0, []) }
}

spec fn page_over(file: [Page], cache: Map<PageId, Page>, changed: Set<PageId>, id: Int) -> Page {
  if u32.of(id) is some(key) and changed.has(key) and cache.get(key) is some(page) { return page }
  file.get(id) else :free(none)
}

pub spec fn Pager.counts_exactly(self, file: [Page]) -> Bool {
  every layout: Layout {
    @header.census.count(layout)
      == @pages_over(file).count(page => page is :tree(used, _) and used == layout)
  }
}

// With exact counts, a release is admitted just when it can read every page.
pub proof fn admits_by_the_real_pages(store: Pager, file: List<Page>, release: Release) {
  require store.counts_exactly(file)
  claim store.header.census.admits(release) == every page in store.pages_over(file) {
    if page is :tree(layout, _) { can_read(release, layout) }
  }
}

pub data Unreadable { release: Release, census: Census }

// The file has used up its 32-bit page numbers.
pub data OutOfPages {}

pub fn open(folder: Path, release: Release, access: Access, fuse: Fuse = Fuse(none)) -> Pager {
  claim if succeeds { result.release == release }
  claim if succeeds {
    result.write_layout == written_under(result.header.hold, release)
  }

  claim if succeeds {
    any page_file.open returned file { result.header == file.header }
  }

  claim every file: List<Page> {
    if succeeds and file.size == result.header.page_count {
      result.agrees_with(file) and result.pages_over(file) == file
    }
  }

  // A release that's refused changes nothing, and no other release is refused.
  claim before PageFile.recover(file) { file.header.census.admits(release) }
  claim if fails Unreadable(_) {
    any page_file.open returned file { not file.header.census.admits(release) }
  }

  var file = page_file.open(folder, access, fuse)
  header = file.header
  if not header.census.admits(release) { fail Unreadable { release, census: header.census } }
  if access is :writing { file.recover() }
  Pager { file, release, write_layout: written_under(header.hold, release), header }
}

// Has the pages that are written from now on use the layout that an older release would write.
pub fn Pager.write_as(edit self, older: Release) {
  require older <= @release
  claim @write_layout == written_under(@header.hold, older)

  @write_layout = written_under(@header.hold, older)
}

pub fn Pager.changed_pages(self) -> Size { @changed.size }

pub fn Pager.set_root(edit self, root: PageId?) { @header.root = root }

pub fn Pager.count_records(edit self, change: Int) {
  @header.records =
    Size.of(@header.records + change) else fail damaged_page(0, "miscounts the records")
}

// Reads a page without caching it, for a pass over many.
pub fn Pager.read_page(self, id: PageId) -> Page {
  claim if succeeds { id < @header.page_count }
  claim every file: List<Page> {
    if succeeds and was_read_from(file) and @agrees_with(file) { result == @pages_over(file)[id] }
  }

  if @cache.get(id) is some(page) { return page }
  if id == 0 or id >= @header.page_count {
    fail damaged_page(id, "is linked to, but doesn't exist")
  }

  page = pages.decode(id, @file.read(id))
  if page.layout() is some(layout) and not can_read(@release, layout) { fail uncounted(layout) }
  page
}

fn uncounted(layout: Layout) -> Damaged { damaged_page(0, "miscounts layout {layout.number}") }

fn Pager.trim_cache(edit self) {
  claim identical(self, Pager { ..old self, cache: @cache })
  claim every id, page in @cache { (old @cache).get(id) == page }
  claim every id in @changed { @cache.get(id) == (old @cache).get(id) }

  if @cache.size - @changed.size >= max_unchanged_cached {
    @cache.retain((id, _) => @changed.has(id))
  }
}

fn Pager.load(edit self, id: PageId) {
  claim identical(self, Pager { ..old self, cache: @cache })
  claim if succeeds { @cache.has(id) }
  claim every file: List<Page> {
    if succeeds and was_read_from(file) and (old self).agrees_with(file) {
      @agrees_with(file)
        and @pages_over(file) == (old self).pages_over(file)
        and @pages_over(file)[id] == @cache[id]
    }
  }

  if not @cache.has(id) {
    @trim_cache()
    @cache[id] = @read_page(id)
  }
}

fn Pager.cached(edit self, id: PageId) -> edit Page fails Damaged | io.Error {
  @load(id)
  @cache.get(id) else panic("the page has just been cached")
}

pub fn free_in_tree(id: PageId) -> Damaged { damaged_page(id, "is free, but is in the tree") }

pub fn Pager.with_node<T: Owned, E>(edit self, id: PageId, look: fn(Node) -> T fails E) -> T {
  claim identical(self, Pager { ..old self, cache: @cache })
  claim every file: List<Page> {
    if succeeds and was_read_from(file) and (old self).agrees_with(file) {
      @pages_over(file) == (old self).pages_over(file)
    }
  }

  :tree(_, node) = @cached(id) else fail free_in_tree(id)
  look(node)
}

pub fn Pager.layout_of(edit self, id: PageId) -> Layout {
  @cached(id).layout() else fail free_in_tree(id)
}

// Converts a page to the layout that's being written. It may not fit in that until it's split.
pub fn Pager.convert(edit self, id: PageId) {
  claim if succeeds { @changed.has(id) }
  claim every file: List<Page> {
    if succeeds and was_read_from(file) and (old self).agrees_with(file) {
      (old self).pages_over(file).get(id) is some(:tree(_, node))
        and @pages_over(file)
          == (old self).pages_over(file).with_item_at(id, :tree(@write_layout, node))
    }
  }

  was = @layout_of(id)
  now = @write_layout
  @note_change(id, was, now)
  if edit @cached(id) is :tree(layout, _) { layout = now }
}

pub fn Pager.edit_node<T>(edit self, id: PageId, change: fn(edit Node) -> T) -> T {
  @convert(id)
  spec converted = self
  some(:tree(_, node)) = edit @cache.get(id) else panic("a page that was converted is in the tree")
  outcome = change(edit node)
  prove every file: List<Page> {
    @pages_over(file) == converted.pages_over(file).with_item_at(id, @cache[id])
  }

  outcome
}

// Stores a node in the page that was freed last, or else in a new one.
pub fn Pager.add_node(edit self, take node: Node) -> PageId {
  claim every file: List<Page> {
    if succeeds and was_read_from(file) and (old self).agrees_with(file) {
      before = (old self).pages_over(file)
      if result == before.size {
        @pages_over(file) == before + [:tree(@write_layout, old node)]
      } else {
        before.get(result) is some(:free(_))
          and @pages_over(file) == before.with_item_at(result, :tree(@write_layout, old node))
      }
    }
  }

  id = @claim_page()
  @cache[id] = :tree(@write_layout, node)
  @note_change(id, none, @write_layout)
  id
}

pub fn used_in_free_list(id: PageId) -> Damaged {
  damaged_page(id, "is in use, but is in the free list")
}

fn Pager.claim_page(edit self) -> PageId {
  if @header.first_free is some(id) {
    :free(next) = @cached(id) else fail used_in_free_list(id)
    @header.first_free = next
    return id
  }

  id = @header.page_count
  @header.page_count = id.checked_add(1) else fail OutOfPages {}
  id
}

// Frees a page, and returns the node that it held.
pub fn Pager.remove_node(edit self, id: PageId) -> Node {
  claim every file: List<Page> {
    if succeeds and was_read_from(file) and (old self).agrees_with(file) {
      (old self).pages_over(file).get(id) is some(:tree(_, node))
        and node == result
        and @pages_over(file)
          == (old self).pages_over(file).with_item_at(id, :free(old @header.first_free))
    }
  }

  was = @layout_of(id)
  @note_change(id, was, none)
  some(:tree(_, node)) = @cache.put(id, :free(@header.first_free)) else panic("the page is cached")
  @header.first_free = id
  node
}

fn Pager.note_change(edit self, id: PageId, was: Layout?, now: Layout?) {
  require now is none or now == @write_layout
  proved require @cache.has(id)

  var census = @header.census
  census.record_change(was, now) catch miscounted { fail uncounted(miscounted.layout) }
  @header.census = census
  _ = @changed.add(id)
}

spec fn is_within_hold(node: Node, hold: Release?) -> Bool {
  if hold is some(held) and node.level == 0 {
    every record in node.cells {
      record.key.size + record.value.size <= written_by(held).max_record_size
    }
  }
}

// Fails if the node has a record that's too large for the hold.
pub fn check_against_hold(id: PageId, node: Node, hold: Release?) {
  claim succeeds == is_within_hold(node, hold)

  held = hold else return
  if not node.is_leaf() { return }

  for record in node.cells {
    if not written_by(held).holds_record(record.key, record.value) {
      fail damaged_page(
        id,
        "has a record of {record.size()} bytes, too large for the hold for release {held}",
      )
    }
  }
}

pub fn Pager.commit(edit self) {
  // The journal has the bytes of each changed page and no others, and goes with the current header.
  claim before PageFile.commit(_, header, journal) {
    header == old @header and every id: PageId {
      if (old @changed).has(id) {
        journal.image(id) is some(image) and pages.is_image_of(image, id, (old @cache)[id])
      } else {
        journal.image(id) is none
      }
    }
  }

  // It obeys the saved hold, and writes no record that's too large for that.
  claim before PageFile.commit(file, header, _) {
    obeys_hold(file.header, header) and every id in old @changed {
      if (old @cache)[id] is :tree(_, node) { is_within_hold(node, header.hold) }
    }
  }

  claim before PageFile.commit(file, header, _) { header.page_count >= file.header.page_count }
  claim if succeeds and not (old @changed).is_empty() { PageFile.commit returned _ }

  // The store then has the same pages and counts, over a file that holds those pages.
  claim identical(@header, old @header)
  claim if succeeds { @changed_pages() == 0 }
  claim every file: List<Page> {
    if succeeds and (old self).agrees_with(file) {
      saved = (old self).pages_over(file)
      @agrees_with(saved) and @pages_over(saved) == saved
    }
  }

  if @changed.is_empty() { return }

  var journal = @file.new_journal()
  for id in @changed {
    invariant every other in @changed {
      if not _rest.has(other) and @cache[other] is :tree(_, node) {
        is_within_hold(node, @header.hold)
      }
    }

    invariant every other: PageId {
      if @changed.has(other) and not _rest.has(other) {
        journal.image(other) is some(image) and pages.is_image_of(image, other, @cache[other])
      } else {
        journal.image(other) is none
      }
    }

    page = @cache.get(id) else panic("a changed page stays cached")

    // A leaf that missed a write may still have a record that the hold's layout can't take.
    if page is :tree(_, node) { check_against_hold(id, node, @header.hold) }
    journal.add(pages.encode(id, page))
  }

  @file.commit(@header, journal)
  @changed.clear()
  @trim_cache()
}

// Saves a hold, or the lack of one, in a commit of the header alone. This closes the store, so that
// the hold never changes under an open one.
pub fn Pager.commit_hold(take self, hold: Release?) {
  require @changed_pages() == 0

  // It makes one commit, which has no page, and the same header but for the hold.
  claim before PageFile.commit(_, saved, journal) {
    saved == Header { ..old @header, hold } and every id: PageId { journal.image(id) is none }
  }

  claim before PageFile.commit(file, saved, _) { saved.page_count >= file.header.page_count }
  claim PageFile.commit.calls.size == 1
  claim if succeeds { PageFile.commit returned _ }

  header = Header { ..@header, hold }
  var file = take @file
  file.commit(header, file.new_journal())
}

// Removes every record in one commit, and returns how many there were. This closes the store, whose
// cached pages are no longer in the file.
pub fn Pager.clear(take self) -> Size {
  require @changed_pages() == 0

  claim if succeeds { PageFile.clear returned _ and result == old @header.records }
  claim PageFile.read never called

  records = @header.records
  (take @file).clear()
  records
}
