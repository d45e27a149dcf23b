// The names in a store's folder. It has `pages`, and while a commit is under way, `journal`. That's
// written as `journal.new`, which nothing reads, and is saved by being renamed.
//
// A store may be removed or replaced while a command runs, and these names are then another
// store's. So each use of a name is checked, in one of three ways:
//
//   - A name is changed in a locked folder, once that's found to have the command's own page file.
//     `create` takes the lock too, so no store can be created between the check and the change.
//   - The journal is opened first, and is read only if the page file is found after that. This
//     takes no lock, and can be done by path if the folder can't be opened.
//   - A draft that couldn't be saved is removed under the lock, from whichever store now has it.
//     So that's checked by the draft's own identity, and not by the page file's.
//
// A command whose page file or folder is no longer there fails with `Replaced`.
import file_details
import io
import ./journals { Journal }

const pages_name = "pages"
const journal_name = "journal"
const draft_name = "journal.new"

// These can't be built from the constants. A Path treats a Str as data, whose links it follows by
// other rules, and the limits in package.stet can't trace a Literal.
pub fn pages_path(folder: Path) -> Path { "{folder}/pages" }
fn journal_path(folder: Path) -> Path { "{folder}/journal" }

expect pages_path("db").display() == "db/{pages_name}"
expect journal_path("db").display() == "db/{journal_name}"

// The identity is that of the page file which the command has open.
pub type StoreFolder { path: Path, page_file_identity: io.Stat }

// The page file that the command opened is no longer in the folder.
pub data Replaced {}

// Does some work on a store that was there when the command opened it. So if its folder or its page
// file is said to be missing, as the sync of a removed file says, the store has gone since.
pub fn missing_as_replaced<T: Owned>(work: fn() -> T fails io.Error | Replaced) -> T {
  work() catch io.Error { reason: :missing, .. } { fail Replaced {} }
}

pub fn create(path: Path, header_image: [u8]) {
  claim before io.Folder.save_new(_, _, _, _, _) { io.Folder.lock returned _ }

  folder = io.Folder.open_or_create(path)
  _lock = folder.lock()
  if folder.exists(journal_name) { fail folder.error(journal_name, :exists) }
  folder.save_new(pages_name, header_image)
}

// The page file has to stay open, or another file could be given its identity.
pub fn StoreFolder.new(path: Path, page_file: io.File) -> StoreFolder {
  StoreFolder { path, page_file_identity: page_file.stat() }
}

fn StoreFolder.confirm(self, found: io.Stat?) {
  if not (found is some(identity) and identity.is_same_file(@page_file_identity)) {
    fail Replaced {}
  }
}

// The page file may be a link within the folder, which an open folder doesn't follow.
fn StoreFolder.real_pages_name(self, folder: io.Folder) -> Text {
  if folder.stat(pages_name)?.kind != :link { return pages_name }
  file_details.resolve_inside_text(@path, pages_name, :follow)
}

fn StoreFolder.confirm_in(self, folder: io.Folder) {
  @confirm(folder.stat(@real_pages_name(folder)))
}

// Whether the page file has been found in the folder since that was last locked.
spec fn is_confirmed() -> Bool {
  io.Folder.lock returned _
    and after io.Folder.lock(_, _, _) returned _ { StoreFolder.confirm_in returned _ }
}

fn StoreFolder.change<T: Owned>(self, make_change: fn(io.Folder) -> T fails io.Error) -> T {
  folder = @open()
  _lock = folder.lock()
  @confirm_in(folder)
  make_change(folder)
}

fn StoreFolder.open(self) -> io.Folder { missing_as_replaced(() => io.Folder.open_to_edit(@path)) }

pub fn StoreFolder.read_journal(self) -> List<u8>? {
  journal = try @open_journal()
  journal.read_all()
}

// The check comes last, so that it covers the file that was opened, or the lack of one.
fn StoreFolder.open_journal(self) -> io.File? {
  folder = @open() catch io.Error { reason: :denied, .. } { return @open_journal_by_path() }
  journal = some(folder.open(journal_name)) catch io.Error { reason: :missing, .. } { none }
  @confirm_in(folder)
  journal
}

// This is for a reader who may pass through the folder, but not list it, and so can't open it.
fn StoreFolder.open_journal_by_path(self) -> io.File? {
  journal = some(io.open(journal_path(@path))) catch io.Error { reason: :missing, .. } { none }
  @confirm(io.stat(pages_path(@path)))
  journal
}

// Saves the journal durably, whole or not at all.
pub fn StoreFolder.save_journal(self, journal: Journal) {
  // It writes only to the draft, and renames that only once it's whole and synced.
  claim before io.Folder.create_new(_, name, _, _, _) { name == draft_name and is_confirmed() }
  claim before io.Folder.remove(_, name, _) { name == draft_name }
  claim before io.Folder.rename(_, from, to, _, _) {
    from == draft_name and to == journal_name and io.File.sync returned _ and is_confirmed()
  }

  claim before io.File.sync(_) { io.File.add.calls.size == 2 and io.File.add never failed }
  claim before io.Folder.sync(_, _) { io.Folder.rename returned _ }
  claim if succeeds { io.Folder.sync returned _ }
  claim never uses files except [
    files.read,
    io.Folder.open_to_edit,
    io.Folder.lock,
    io.Folder.remove,
    io.Folder.create_new,
    io.File.add,
    io.File.sync,
    io.Folder.rename,
    io.Folder.sync,
  ]

  draft = @change(folder => {
    folder.remove(draft_name, durable: false)  // A kill may have left one.

    // The journal holds records, and is needed to read the store. So it gets the page file's owner
    // and permissions, whoever is writing.
    folder.create_new(draft_name, replacing: @real_pages_name(folder))
  })

  {
    draft.add(journal.bytes)
    draft.add(journal.checksum())
    draft.sync()
    @change(folder => folder.rename(draft_name, journal_name, durable: false))
  } catch failure {
    @discard(draft) catch _ {}
    fail failure
  }

  @sync()
}

// Removes the draft if it's still there, since the disk may be full, or the folder may now be
// another user's store. That store's own draft is left alone.
fn StoreFolder.discard(self, draft: io.File) {
  folder = @open()
  _lock = folder.lock()
  if folder.stat(draft_name) is some(found) and found.is_same_file(draft.stat()) {
    folder.remove(draft_name, durable: false)
  }
}

// The removal isn't durable until `sync`.
pub fn StoreFolder.remove_journal(self) {
  claim before io.Folder.remove(_, name, _) { name == journal_name and is_confirmed() }
  claim if succeeds { io.Folder.remove returned _ }

  @change(folder => folder.remove(journal_name, durable: false))
}

pub fn StoreFolder.sync(self) {
  claim if succeeds { io.Folder.sync returned _ }

  folder = @open()
  @confirm_in(folder)
  folder.sync()
}
