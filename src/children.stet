// Splits and joins the children of a branch, which is the only way that cells move between pages.
import ./layouts { Layout }
import ./nodes { Cell, Node, all_cells, in_order, is_finished }
import ./pager { Pager, was_read_from }
import ./pages { Page, child_cell, child_of }
import ./seals { Damaged, PageId, damaged_page }
import ./tallies { Item, has_same_tallies, in_cells, keeps_levels_above, loses_nothing, tally_of }

// What has happened to the leaf that an edit began at.
pub type Cause = grew | appended | shrank

pub fn misplaced(id: PageId) -> Damaged {
  damaged_page(id, "doesn't belong where its parent has it")
}

// Replaces `count` of a branch's children with as many pages as their cells need.
pub fn rebuild(edit store: Pager, parent: PageId, first: Size, count: Size, cause: Cause) {
  claim store.header.root == old store.header.root
  claim if succeeds { loses_nothing(old store, store) }

  (level, links) =
    store.with_node(parent, node => (node.level - 1, copy node.cells[first..first + count]))

  // The helpers below leave this branch alone, since it's above the level that they work on.
  spec branch = store.cached_node(parent)
  prove every file: List<Page> {
    if was_read_from(file) and (old store).agrees_with(file) {
      has_same_tallies(old store, store, file)
        and store.pages_over(file).get(parent) is some(:tree(_, node))
        and node == branch
    }
  }

  pieces = cut(Node(level, remove_children(edit store, links, level)), store.write_layout, cause)
  keys = lowest_keys(links[0].key, pieces)
  new_links = add_children(edit store, keys, pieces, level)

  if not replace_links(edit store, parent, first, count, new_links) {
    fail misplaced(child_of(links[0]))
  }
}

// Does what `relink` does, to the branch in this page.
fn replace_links(
  edit store: Pager,
  parent: PageId,
  first: Size,
  count: Size,
  links: [Cell],
) -> Bool {
  claim store.header.root == old store.header.root
  claim every file: List<Page> {
    if succeeds and result and was_read_from(file) and (old store).agrees_with(file) {
      store.agrees_with(file)
        and (old store).pages_over(file).get(parent) is some(:tree(_, node))
        and first + count <= node.cells.size
        and every item: Item {
          tally_of(store, file, item) + in_cells(node.cells[first..first + count], node.level, item)
            == tally_of(old store, file, item) + in_cells(links, node.level, item)
        }
    }
  }

  store.edit_node(parent, (edit node) => relink(edit node, first, count, links))
}

// Frees the pages that the links lead to, and returns their cells.
fn remove_children(edit store: Pager, links: [Cell], level: u8) -> List<Cell> {
  proved require level < 255
  claim store.header.root == old store.header.root
  claim if succeeds { in_order(result) }
  claim every file: List<Page> {
    if succeeds and was_read_from(file) and (old store).agrees_with(file) {
      store.agrees_with(file)
        and keeps_levels_above(level, (old store).pages_over(file), store.pages_over(file))
        and every item: Item {
          tally_of(store, file, item) + in_cells(result, level, item)
            == tally_of(old store, file, item) + in_cells(links, level + 1, item)
        }
    }
  }

  // The first child is freed last, so that the first piece goes back in its page.
  var cells = List<Cell>()
  for at, link in reverse links {
    invariant store.header.root == old store.header.root and in_order(cells)
    invariant every file: List<Page> {
      if was_read_from(file) and (old store).agrees_with(file) {
        store.agrees_with(file)
          and keeps_levels_above(level, (old store).pages_over(file), store.pages_over(file))
          and every item: Item {
            tally_of(store, file, item) + in_cells(cells, level, item)
              == tally_of(old store, file, item) + in_cells(links[at..], level + 1, item)
          }
      }
    }

    child = store.remove_node(child_of(link))
    if child.level != level or not precede(child.cells, cells) { fail misplaced(child_of(link)) }
    cells = child.into_cells() + cells
  }

  cells
}

// Stores each piece in a page, and returns the links to them.
fn add_children(
  edit store: Pager,
  keys: [List<u8>],
  take pieces: List<Node>,
  level: u8,
) -> List<Cell> {
  proved require level < 255 and pieces.all(piece => piece.level == level)
  claim store.header.root == old store.header.root
  claim every file: List<Page> {
    if succeeds and was_read_from(file) and (old store).agrees_with(file) {
      store.agrees_with(file)
        and keeps_levels_above(level, (old store).pages_over(file), store.pages_over(file))
        and every item: Item {
          tally_of(store, file, item) + in_cells(result, level + 1, item)
            == tally_of(old store, file, item) + in_cells(all_cells(old pieces), level, item)
        }
    }
  }

  var links = List<Cell>()
  for at, piece in take pieces {
    invariant store.header.root == old store.header.root
    invariant every file: List<Page> {
      if was_read_from(file) and (old store).agrees_with(file) {
        store.agrees_with(file)
          and keeps_levels_above(level, (old store).pages_over(file), store.pages_over(file))
          and every item: Item {
            tally_of(store, file, item) + in_cells(links, level + 1, item)
              == tally_of(old store, file, item)
                + in_cells(all_cells((old pieces)[..at]), level, item)
          }
      }
    }

    links.push(child_cell(keys[at], store.add_node(piece)))
  }

  links
}

// Puts the links in place of `count` of a branch's. Returns false if one has the key of another
// link, which would then be lost. That takes a child with keys outside its place in the tree.
fn relink(edit branch: Node, first: Size, count: Size, links: [Cell]) -> Bool {
  require first + count <= branch.cells.size
  claim branch.level == old branch.level
  claim if result {
    every item: Item {
      in_cells(branch.cells, branch.level, item)
          + in_cells((old branch.cells)[first..first + count], branch.level, item)
        == in_cells(old branch.cells, branch.level, item) + in_cells(links, branch.level, item)
    }
  }

  for done in 0..count {
    invariant branch.cells == (old branch.cells)[..first] + (old branch.cells)[first + done..]

    _ = branch.remove(first)
  }

  spec rest = branch.cells
  for done, link in links {
    invariant every item: Item {
      in_cells(branch.cells, branch.level, item)
        == in_cells(rest, branch.level, item) + in_cells(links[..done], branch.level, item)
    }

    if not branch.put(link) { return false }
  }

  true
}

fn precede(left: [Cell], right: [Cell]) -> Bool {
  left.is_empty() or right.is_empty() or left[left.size - 1].key.less(right[0].key)
}

fn cut(take node: Node, layout: Layout, cause: Cause) -> List<Node> {
  // Every cell is kept, once and in order, and each piece fits or is a single cell.
  claim all_cells(result) == (old node).cells
  claim result.all(piece => piece.level == (old node).level and is_finished(piece, layout))

  // When keys arrive in order, nothing more will go in the left page, so it's left full.
  appended = if cause is :appended and node.is_leaf() {
    some(node.remove(node.cells.size - 1))
  } else {
    none
  }

  var pieces = List<Node>()
  nodes.split(node, layout, edit pieces)
  if appended is some(record) { pieces.push(Node(0, [record])) }
  pieces
}

// Returns the key that the parent needs for each piece.
fn lowest_keys(first_key: [u8], pieces: [Node]) -> List<List<u8>> {
  List.filled_by(pieces.size, at => {
    if at == 0 { return copy first_key }

    first = pieces[at].cells[0].key
    if not pieces[at].is_leaf() { return copy first }
    below = pieces[at - 1].cells
    nodes.separator(below[below.size - 1].key, first)
  })
}
