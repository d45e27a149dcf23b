// Says what keeps an older release from opening a store, converts those pages back, and holds a
// store so that it gets no more of them.
import ./layouts { Layout, Release, can_read, written_by, written_under }
import ./nodes { Node }
import ./pager { Pager }
import ./seals { Damaged, damaged_page }
import ./tree
import ./walk

// A downgrade commits whenever it has changed this many pages, which bounds its memory and its
// journal, and is the most that a kill can undo.
pub const batch_pages = 2048

// A record that's too large for the older layout. `size` counts its key and its value.
pub data Misfit { key: List<u8>, size: Size }

// `pages` are those that the older release can't read, and `overfull` is how many of those have
// more in them than a page holds in the layout that a downgrade would write.
pub data Blockers { pages: Size = 0, overfull: Size = 0, misfits: List<Misfit> = [] }

pub data Refused { misfits: List<Misfit> }

pub fn blockers(store: Pager, target: Release) -> Blockers {
  claim before misfits_in(_, layout) { layout == written_by(target) }

  var found = Blockers {}
  if store.header.census.admits(target) { return found }

  walk.each_page(store, (_, layout, node) => if not can_read(target, layout) {
    found.pages += 1
    if not node.fits(written_under(store.header.hold, target)) { found.overfull += 1 }
    if node.is_leaf() { found.misfits.append(misfits_in(node, written_by(target))) }
  })

  if found.pages != store.header.census.unreadable_pages(target) { fail miscounted() }
  found
}

fn miscounted() -> Damaged { damaged_page(0, "miscounts the pages that need converting") }

fn misfits_in(leaf: Node, layout: Layout) -> List<Misfit> {
  // It names every record that's over the limit, and no others, once each and with its real size.
  spec too_large =
    leaf.cells.filter(record => record.key.size + record.value.size > layout.max_record_size)
  claim result.size == too_large.size
  claim every at, record in too_large {
    result[at].key == record.key and result[at].size == record.key.size + record.value.size
  }

  leaf.cells
    .filter(record => not layout.holds_record(record.key, record.value))
    .map(record => Misfit { key: record.key, size: record.size() })
}

// Converts every page that the target can't read, and returns how many there were. The store is
// whole after each batch, so a downgrade that's killed can simply be run again.
pub fn downgrade(edit store: Pager, target: Release, batch: Size = batch_pages) -> Size {
  // Nothing is converted or saved unless a search has found no record that's too large.
  claim before tree.convert_route(_, _, _) {
    any blockers(_, release) returned found { release == target and found.misfits.is_empty() }
  }

  claim before Pager.commit(_) {
    any blockers(_, release) returned found { release == target and found.misfits.is_empty() }
  }

  // Pages are changed only by convert_route, which loses nothing.
  claim never uses Pager.add_node except [tree.convert_route]
  claim never uses Pager.edit_node except [tree.convert_route]
  claim never uses Pager.remove_node except [tree.convert_route]
  claim never uses Pager.set_root except [tree.convert_route]
  claim never uses Pager.count_records

  // A step that failed halfway is never committed.
  claim before Pager.commit(_) { tree.convert_route never failed }

  // A refusal names just what the search found, and comes before any change.
  claim if fails Refused(refusal) {
    not refusal.misfits.is_empty() and any blockers(_, release) returned found {
      release == target and found.misfits == refusal.misfits
    }
  }

  claim if fails Refused(_) {
    tree.convert_route never called and Pager.commit never called
  }

  claim if succeeds { store.header.census.admits(target) }

  // Success isn't reported with a conversion still uncommitted.
  claim if succeeds and tree.convert_route called { store.changed_pages() == 0 }

  if store.header.census.admits(target) { return 0 }
  found = blockers(store, target)
  if not found.misfits.is_empty() { fail Refused { misfits: found.misfits } }

  store.write_as(target)
  var next_key: List<u8>? = some([])
  while not store.header.census.admits(target) {
    key = next_key else fail miscounted()
    next_key = tree.convert_route(edit store, key, target)
    if store.changed_pages() >= batch { store.commit() }
  }

  store.commit()
  found.pages
}

// Holds the store for the target, and returns how many pages that release can't read yet.
pub fn hold(take store: Pager, target: Release) -> Size {
  // The hold isn't saved unless a search has found no record that's too large for it.
  claim before Pager.commit_hold(_, saved) {
    saved == target
      and any blockers(_, release) returned found { release == target and found.misfits.is_empty() }
  }

  claim if succeeds { Pager.commit_hold returned _ }

  // A refusal names just what the search found, and leaves the earlier hold.
  claim if fails Refused(refusal) {
    Pager.commit_hold never called
      and not refusal.misfits.is_empty()
      and any blockers(_, release) returned found {
        release == target and found.misfits == refusal.misfits
      }
  }

  found = blockers(store, target)
  if not found.misfits.is_empty() { fail Refused { misfits: found.misfits } }

  store.commit_hold(target)
  found.pages
}

pub fn unhold(take store: Pager) {
  claim before Pager.commit_hold(_, saved) { saved is none }
  claim if succeeds { Pager.commit_hold returned _ }

  store.commit_hold(none)
}
