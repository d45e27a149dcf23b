// Words for the claims that reshaping the tree loses nothing: no record, and no link to a page.
import ./nodes { Cell }
import ./pager { Pager, was_read_from }
import ./pages { Page }
import ./seals { PageId }

// Something that a cell can be: a record in a leaf, or a link in a branch.
pub spec type Item = record(Cell) | link(PageId)

pub spec fn is_item(cell: Cell, level: u8, item: Item) -> Bool {
  match item {
    :record(record) => level == 0 and cell == record
    :link(id) => level > 0 and cell.value.le32(0) == id
  }
}

pub spec fn in_cells(cells: [Cell], level: u8, item: Item) -> Int {
  cells.count(cell => is_item(cell, level, item))
}

pub spec fn in_page(page: Page, item: Item) -> Int {
  if page is :tree(_, node) { in_cells(node.cells, node.level, item) } else { 0 }
}

// For a record, how many times it's in the leaves. For a page, how many links to it there are, with
// the header's link to the root, less the one that it needs if it's in the tree. So that's 0 in a
// sound store, and below 0 for a page that nothing leads to.
pub spec fn tally(pages: [Page], root: PageId?, item: Item) -> Int {
  found = pages.sum(page => in_page(page, item))
  :link(id) = item else return found
  found + Int(root == id) - Int(pages.get(id) is some(:tree(_, _)))
}

pub spec fn tally_of(store: Pager, file: [Page], item: Item) -> Int {
  tally(store.pages_over(file), store.header.root, item)
}

// Whether every tally is as it was.
pub spec fn has_same_tallies(before: Pager, after: Pager, file: [Page]) -> Bool {
  after.agrees_with(file)
    and every item: Item { tally_of(after, file, item) == tally_of(before, file, item) }
}

// Whether the store has just the records that it had, and no page or link has been left stranded,
// whatever is in the pages of the file that haven't been read.
pub spec fn loses_nothing(before: Pager, after: Pager) -> Bool {
  every file: List<Page> {
    if was_read_from(file) and before.agrees_with(file) { has_same_tallies(before, after, file) }
  }
}

pub spec fn has_key(item: Item, key: [u8]) -> Bool { item is :record(record) and record.key == key }

pub spec fn has_same_tallies_but_for(key: [u8], before: Pager, after: Pager, file: [Page]) -> Bool {
  after.agrees_with(file) and every item: Item {
    has_key(item, key) or tally_of(after, file, item) == tally_of(before, file, item)
  }
}

// Like `loses_nothing`, apart from the records that have this key.
pub spec fn changes_only(key: [u8], before: Pager, after: Pager) -> Bool {
  every file: List<Page> {
    if was_read_from(file) and before.agrees_with(file) {
      has_same_tallies_but_for(key, before, after, file)
    }
  }
}

pub spec fn is_leaf_page(store: Pager, file: [Page], id: PageId) -> Bool {
  store.pages_over(file).get(id) is some(:tree(_, node)) and node.level == 0
}

// Whether the branches above this level are as they were.
pub spec fn keeps_levels_above(level: u8, before: [Page], after: [Page]) -> Bool {
  every id, page in before {
    if page is :tree(_, node) and node.level > level { after.get(id) == page }
  }
}
