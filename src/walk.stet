// Visits the whole tree in the order of its keys, and checks its shape on the way.
import ./children { misplaced }
import ./layouts { Layout }
import ./nodes { Cell, Node }
import ./pager { Pager }
import ./pages { child_of }
import ./seals { PageId, damaged_page }

// After the last visit, it fails if the leaves didn't have as many records as the header counts.
pub fn each_page<E>(store: Pager, visit: fn(PageId, Layout, Node) fails E) {
  records = if store.header.root is some(root) {
    visit_subtree(store, root, Place { level: none, lowest: [], above: none }, visit)
  } else {
    0
  }

  if records != store.header.records {
    fail damaged_page(0, "counts {store.header.records} records, but there are {records}")
  }
}

pub fn each_record<E>(store: Pager, visit: fn(Cell) fails E) {
  each_page(store, (_, _, node) => if node.is_leaf() {
    for record in node.cells { visit(record) }
  })
}

// What a parent says about its child. The child's keys are at least `lowest`, and less than
// `above`.
data Place { level: u8?, lowest: [u8], above: [u8]? }

fn belongs(node: Node, place: Place) -> Bool {
  if place.level is some(level) and node.level != level { return false }
  first = node.cells.first() else return true
  if first.key.less(place.lowest) or (not node.is_leaf() and first.key != place.lowest) {
    return false
  }

  above = place.above else return true
  node.cells[node.cells.size - 1].key.less(above)
}

// Returns how many records the subtree has. Each call goes down a level, so there are at most 256.
fn visit_subtree<E>(
  store: Pager,
  id: PageId,
  place: Place,
  visit: fn(PageId, Layout, Node) fails E,
) -> Size {
  :tree(layout, node) = store.read_page(id) else fail pager.free_in_tree(id)
  if not belongs(node, place) { fail misplaced(id) }
  visit(id, layout, node)
  if node.is_leaf() { return node.cells.size }

  var records: Size = 0
  for at, link in node.cells {
    above: [u8]? = if at + 1 < node.cells.size { node.cells[at + 1].key } else { place.above }
    records += visit_subtree(
      store,
      child_of(link),
      Place { level: node.level - 1, lowest: link.key, above },
      visit,
    )
  }

  records
}
