// Reads every page, and compares what's there with what the header says.
import ./census { Census }
import ./layouts { Layout }
import ./pager { Pager }
import ./seals { PageId, damaged_page }
import ./walk

// Fails with the first problem that it finds.
pub fn audit(store: Pager) {
  header = store.header
  var seen = Set<PageId>(), found = Census.new()
  walk.each_page(store, (id, layout, node) => {
    if not seen.add(id) { fail damaged_page(id, "is in the tree twice") }
    pager.check_against_hold(id, node, header.hold)
    found.add_page(layout)
  })

  for layout in Layout.all {
    (counted, actual) = (header.census.count(layout), found.count(layout))
    if counted != actual {
      fail damaged_page(
        0,
        "counts {counted} pages in layout {layout.number}, but there are {actual}",
      )
    }
  }

  var link = header.first_free
  while link is some(id) {
    if not seen.add(id) {
      fail damaged_page(id, "is in the free list, and is also used elsewhere")
    }

    :free(next) = store.read_page(id) else fail pager.used_in_free_list(id)
    link = next
  }

  if seen.size + 1 != header.page_count {
    fail damaged_page(0, "counts pages that are neither in the tree nor free")
  }
}
