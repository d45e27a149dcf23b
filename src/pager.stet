// An open store, as one release sees it. Every page is written through here, so this is where
// pages are converted, and where the census is kept.
import io
import ./census { Census }
import ./fuse { Fuse }
import ./headers { Header }
import ./layouts { Layout, Release, can_read, written_by }
import ./nodes { Node }
import ./page_file { Access, PageFile }
import ./pages { Page }
import ./seals { Damaged, PageId, damaged_page }

const max_unchanged_cached = 4096

// `header` includes the changes that haven't been committed. Their pages stay in `cache`.
pub type Pager {
  file: PageFile,
  pub readonly release: Release,
  pub readonly write_layout: Layout,
  pub readonly header: Header,
  cache: Map<PageId, Page> = Map(),
  changed: Set<PageId> = Set(),
}
  // No release has a store open that counts a page which it can't read.
  claim @header.census.admits(@release)
  claim can_read(@release, @write_layout)
  claim every id in @changed { @cache.has(id) }

pub data Unreadable { release: Release, census: Census }

// The file has used up its 32-bit page numbers.
pub data OutOfPages {}

pub fn open(folder: Path, release: Release, access: Access, fuse: Fuse = Fuse(none)) -> Pager {
  claim if succeeds { result.release == release }
  claim if succeeds {
    any page_file.open returned file { result.header == file.header }
  }

  // A release that's refused changes nothing, and no other release is refused.
  claim before PageFile.recover(file) { file.header.census.admits(release) }
  claim if fails Unreadable(_) {
    any page_file.open returned file { not file.header.census.admits(release) }
  }

  var file = page_file.open(folder, access, fuse)
  header = file.header
  if not header.census.admits(release) { fail Unreadable { release, census: header.census } }
  if access is :writing { file.recover() }
  Pager { file, release, write_layout: written_by(release), header }
}

// Has the pages that are written from now on use an older release's layout.
pub fn Pager.write_as(edit self, older: Release) {
  require older <= @release

  @write_layout = written_by(older)
}

pub fn Pager.changed_pages(self) -> Size { @changed.size }

pub fn Pager.set_root(edit self, root: PageId?) { @header.root = root }

pub fn Pager.count_records(edit self, change: Int) {
  @header.records =
    Size.of(@header.records + change) else fail damaged_page(0, "miscounts the records")
}

// Reads a page without caching it, for a pass over many.
pub fn Pager.read_page(self, id: PageId) -> Page {
  if @cache.get(id) is some(page) { return page }
  if id == 0 or id >= @header.page_count {
    fail damaged_page(id, "is linked to, but doesn't exist")
  }

  page = pages.decode(id, @file.read(id))
  if page.layout() is some(layout) and not can_read(@release, layout) { fail uncounted(layout) }
  page
}

fn uncounted(layout: Layout) -> Damaged { damaged_page(0, "miscounts layout {layout.number}") }

fn Pager.trim_cache(edit self) {
  if @cache.size - @changed.size >= max_unchanged_cached {
    @cache.retain((id, _) => @changed.has(id))
  }
}

fn Pager.cached(edit self, id: PageId) -> edit Page fails Damaged | io.Error {
  if not @cache.has(id) {
    @trim_cache()
    @cache[id] = @read_page(id)
  }

  @cache.get(id) else panic("the page has just been cached")
}

pub fn free_in_tree(id: PageId) -> Damaged { damaged_page(id, "is free, but is in the tree") }

pub fn Pager.with_node<T: Owned, E>(edit self, id: PageId, look: fn(Node) -> T fails E) -> T {
  :tree(_, node) = @cached(id) else fail free_in_tree(id)
  look(node)
}

pub fn Pager.layout_of(edit self, id: PageId) -> Layout {
  @cached(id).layout() else fail free_in_tree(id)
}

// Converts a page to the layout that's being written. It may not fit in that until it's split.
pub fn Pager.convert(edit self, id: PageId) {
  was = @layout_of(id)
  now = @write_layout
  @note_change(id, was, now)
  if edit @cached(id) is :tree(layout, _) { layout = now }
}

pub fn Pager.edit_node<T>(edit self, id: PageId, change: fn(edit Node) -> T) -> T {
  @convert(id)
  :tree(_, node) = edit @cached(id) else panic("a page that was converted is in the tree")
  change(edit node)
}

// Stores a node in the page that was freed last, or else in a new one.
pub fn Pager.add_node(edit self, take node: Node) -> PageId {
  id = @claim_page()
  @cache[id] = :tree(@write_layout, node)
  @note_change(id, none, @write_layout)
  id
}

pub fn used_in_free_list(id: PageId) -> Damaged {
  damaged_page(id, "is in use, but is in the free list")
}

fn Pager.claim_page(edit self) -> PageId {
  if @header.first_free is some(id) {
    :free(next) = @cached(id) else fail used_in_free_list(id)
    @header.first_free = next
    return id
  }

  id = @header.page_count
  @header.page_count = id.checked_add(1) else fail OutOfPages {}
  id
}

// Frees a page, and returns the node that it held.
pub fn Pager.remove_node(edit self, id: PageId) -> Node {
  was = @layout_of(id)
  @note_change(id, was, none)
  some(:tree(_, node)) = @cache.put(id, :free(@header.first_free)) else panic("the page is cached")
  @header.first_free = id
  node
}

fn Pager.note_change(edit self, id: PageId, was: Layout?, now: Layout?) {
  require now is none or now == @write_layout
  proved require @cache.has(id)

  var census = @header.census
  census.record_change(was, now) catch miscounted { fail uncounted(miscounted.layout) }
  @header.census = census
  _ = @changed.add(id)
}

pub fn Pager.commit(edit self) {
  // The journal has the bytes of each changed page and no others, and goes with the current header.
  claim before PageFile.commit(_, header, journal) {
    header == old @header and every id: PageId {
      if (old @changed).has(id) {
        journal.image(id) is some(image) and pages.is_image_of(image, id, (old @cache)[id])
      } else {
        journal.image(id) is none
      }
    }
  }

  claim if succeeds and not (old @changed).is_empty() { PageFile.commit returned _ }

  if @changed.is_empty() { return }

  var journal = @file.new_journal()
  for id in @changed {
    invariant journal.old_page_count() == @file.header.page_count
    invariant every other: PageId {
      if @changed.has(other) and not _rest.has(other) {
        journal.image(other) is some(image) and pages.is_image_of(image, other, @cache[other])
      } else {
        journal.image(other) is none
      }
    }

    journal.add(pages.encode(id, @cache.get(id) else panic("a changed page stays cached")))
  }

  @file.commit(@header, journal)
  @changed.clear()
  @trim_cache()
}
