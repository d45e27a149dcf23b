// A B+ tree of records, in pages that may each have a different layout.
//
// A branch's first cell has the same key as its parent's cell for it, which is empty on the tree's
// left edge. So branches split and join just as leaves do.
import ./children { Cause, misplaced, rebuild }
import ./layouts { Layout, Release, can_read, max_key_size, written_by }
import ./nodes { Cell, Node }
import ./pager { Pager, was_read_from }
import ./pages { Page, child_cell, child_of }
import ./seals { PageId, damaged_page }
import ./tallies {
  Item, changes_only, has_key, has_same_tallies_but_for, in_cells, is_item, is_leaf_page,
  loses_nothing,
}

pub type BadRecord = key_size(Size) | too_large(size: Size, layout: Layout)

// A branch on the way to a leaf, and which of its children comes next.
data Step { page: PageId, index: Size, is_last_child: Bool }

// `steps` starts at the root.
data Route { steps: List<Step>, leaf: PageId }

spec fn Route.top(self) -> PageId {
  if @steps.first() is some(step) { step.page } else { @leaf }
}

pub fn check_record(key: [u8], value: [u8], layout: Layout) {
  if not (1 <= key.size <= max_key_size) { fail BadRecord.key_size(key.size) }
  if not layout.holds_record(key, value) { fail BadRecord.too_large(key.size + value.size, layout) }
}

// Returns the way to the leaf that the key belongs in, or none if the tree is empty.
fn route_to(edit store: Pager, key: [u8]) -> Route? {
  claim store.header.root == old store.header.root
  claim if succeeds and result is some(route) { store.header.root == route.top() }
  claim if succeeds { loses_nothing(old store, store) }

  claim every file: List<Page> {
    if succeeds
        and result is some(route)
        and was_read_from(file)
        and (old store).agrees_with(file) {
      is_leaf_page(store, file, route.leaf)
    }
  }

  var page = try store.header.root, steps = List<Step>()
  var level = store.with_node(page, node => node.level)
  loop {
    invariant store.header.root == old store.header.root and loses_nothing(old store, store)

    child = store.with_node(page, node => {
      if node.level != level { fail misplaced(page) }
      if node.is_leaf() { return none }

      after = node.cells.partition_point(cell => not key.less(cell.key))
      if after == 0 { fail misplaced(page) }
      steps.push(Step { page, index: after - 1, is_last_child: after == node.cells.size })
      some(child_of(node.cells[after - 1]))
    })

    page = child else return Route { steps, leaf: page }
    level -= 1
  }
}

pub fn get(edit store: Pager, key: [u8]) -> List<u8>? {
  route = try route_to(edit store, key)
  store.with_node(route.leaf, leaf => leaf.find(key).map(at => copy leaf.cells[at].value))
}

pub fn put(edit store: Pager, key: [u8], value: [u8]) {
  claim if succeeds { changes_only(key, old store, store) }
  claim if succeeds and old store.header.hold is some(held) {
    key.size + value.size <= written_by(held).max_record_size
  }

  layout = store.write_layout
  check_record(key, value, layout)
  if store.header.root is none { store.set_root(store.add_node(Node(0, []))) }
  prove loses_nothing(old store, store)

  route = route_to(edit store, key) else panic("the tree has a root")
  prove loses_nothing(old store, store)
  (is_new, is_last, fits) = put_in_leaf(edit store, route.leaf, key, value)
  prove changes_only(key, old store, store)
  if is_new { store.count_records(1) }
  prove changes_only(key, old store, store)
  if fits { return }

  is_append = is_new and is_last and route.steps.all(step => step.is_last_child)
  settle(edit store, route, if is_append { :appended } else { :grew })
}

// Returns whether the key is new, whether it's the leaf's last, and whether the leaf still fits.
fn put_in_leaf(edit store: Pager, page: PageId, key: [u8], value: [u8]) -> (Bool, Bool, Bool) {
  claim store.header.root == old store.header.root
  claim every file: List<Page> {
    if succeeds
        and was_read_from(file)
        and (old store).agrees_with(file)
        and is_leaf_page(old store, file, page) {
      has_same_tallies_but_for(key, old store, store, file)
    }
  }

  layout = store.write_layout
  store.edit_node(page, (edit leaf) => {
    spec before = leaf
    is_added = leaf.put(Cell { key, value })
    prove every item: Item {
      if before.level == 0 and not has_key(item, key) {
        in_cells(leaf.cells, 0, item) == in_cells(before.cells, 0, item)
      }
    }

    (is_added, leaf.cells[leaf.cells.size - 1].key == key, leaf.fits(layout))
  })
}

// Returns false, and writes nothing, if there's no such record.
pub fn remove(edit store: Pager, key: [u8]) -> ignorable Bool {
  claim if succeeds { changes_only(key, old store, store) }

  route = route_to(edit store, key) else return false
  if not remove_from_leaf(edit store, route.leaf, key) { return false }
  store.count_records(-1)
  settle(edit store, route, :shrank)
  shorten(edit store)
  true
}

fn remove_from_leaf(edit store: Pager, page: PageId, key: [u8]) -> Bool {
  claim store.header.root == old store.header.root
  claim every file: List<Page> {
    if succeeds
        and was_read_from(file)
        and (old store).agrees_with(file)
        and is_leaf_page(old store, file, page) {
      has_same_tallies_but_for(key, old store, store, file)
    }
  }

  at = store.with_node(page, leaf => leaf.find(key)) else return false
  spec leaf_before = store.cached_node(page)
  prove at < leaf_before.cells.size and leaf_before.cells[at].key == key
  prove every item: Item {
    if not has_key(item, key) {
      in_cells(leaf_before.cells.without(at), 0, item) == in_cells(leaf_before.cells, 0, item)
    }
  }

  _ = store.edit_node(page, (edit leaf) => leaf.remove(at))
  true
}

// Converts the pages on the way to the key that the target can't read, and splits any that no
// longer fit. Returns the lowest key of the leaf after this one, or none if it's the last.
pub fn convert_route(edit store: Pager, key: [u8], target: Release) -> List<u8>? {
  claim if succeeds { loses_nothing(old store, store) }

  route = try route_to(edit store, key)
  next_key = route.steps
    .last_where(step => not step.is_last_child)
    .map(step => store.with_node(step.page, node => copy node.cells[step.index + 1].key))

  for page in route.steps.map(step => step.page) + [route.leaf] {
    convert_if_unreadable(edit store, page, target)
  }

  settle(edit store, route, :grew)
  next_key
}

fn convert_if_unreadable(edit store: Pager, page: PageId, target: Release) {
  claim if succeeds {
    store.header.root == old store.header.root and loses_nothing(old store, store)
  }

  if not can_read(target, store.layout_of(page)) { store.convert(page) }
}

// Works up from the leaf, and splits each page of the route that no longer fits. After a removal,
// it also joins each one that's mostly empty with a neighbor.
fn settle(edit store: Pager, route: Route, cause: Cause) {
  proved require store.header.root == route.top()
  claim if succeeds { loses_nothing(old store, store) }

  var page = route.leaf
  for at, step in reverse route.steps {
    invariant page == if at < route.steps.size { route.steps[at].page } else { route.leaf }

    if is_overfull(edit store, page) {
      rebuild(edit store, step.page, step.index, 1, cause)
    } else if cause is :shrank and should_join(edit store, page) {
      child_count = store.with_node(step.page, node => node.cells.size)
      if child_count >= 2 {
        rebuild(edit store, step.page, min(step.index, child_count - 2), 2, cause)
      }
    }

    page = step.page
  }

  while is_overfull(edit store, page) {
    invariant store.header.root == page and loses_nothing(old store, store)

    page = add_root(edit store, page)
    rebuild(edit store, page, 0, 1, cause)
  }
}

// Puts a branch above the root, and returns its page.
fn add_root(edit store: Pager, root: PageId) -> PageId {
  proved require store.header.root == root
  claim if succeeds {
    store.header.root == result and loses_nothing(old store, store)
  }

  level = store.with_node(root, node => node.level)
  if level == 255 { fail damaged_page(root, "has an impossible level") }
  page = store.add_node(Node(level + 1, [child_cell([], root)]))
  store.set_root(page)
  page
}

fn shorten(edit store: Pager) {
  claim if succeeds { loses_nothing(old store, store) }

  while store.header.root is some(root) {
    if not drop_if_needless(edit store, root) { return }
  }
}

// Drops the root, and returns true, if it's a branch with one child or a leaf with no records.
fn drop_if_needless(edit store: Pager, root: PageId) -> Bool {
  proved require store.header.root == root
  claim if succeeds { loses_nothing(old store, store) }

  is_needed = store.with_node(root, node => node.cells.size >= if node.is_leaf() { 1 } else { 2 })
  if is_needed { return false }

  spec seen = store.cached_node(root)
  prove seen.cells.size == 0 or (seen.cells.size == 1 and seen.level > 0)
  dropped = store.remove_node(root)
  store.set_root(dropped.cells.first().map(link => child_of(link)))
  prove every item: Item {
    in_cells(seen.cells, seen.level, item)
      == Int(seen.cells.size == 1 and is_item(seen.cells[0], seen.level, item))
  }

  true
}

// Whether the page is mostly empty. If it's also newer than a hold allows, the removal hasn't
// changed it, so it's left alone.
fn should_join(edit store: Pager, page: PageId) -> Bool {
  claim if succeeds {
    store.header.root == old store.header.root and loses_nothing(old store, store)
  }

  layout = store.layout_of(page)
  layout.number <= store.write_layout.number
    and store.with_node(page, node => node.is_sparse(layout))
}

fn is_overfull(edit store: Pager, page: PageId) -> Bool {
  claim if succeeds {
    store.header.root == old store.header.root and loses_nothing(old store, store)
  }

  layout = store.layout_of(page)
  store.with_node(page, node => not node.fits(layout))
}
