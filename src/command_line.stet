// The options and the commands. The comments on their types are printed as the help.
import cli
import ./fuse { StepNumber }
import ./layouts { Release, newest_release }

// Keeps records in a tree of pages, and says when an older release can safely open them.
pub data Options {
  store: cli.File,  // the store's folder
  settings: Settings,
  command: Command,
}

pub data Settings {
  release: Release = newest_release,  // the release to act as
  kill_at: StepNumber?,               // die at this step of writing to the disk
}

pub type Command =
  | create  // make an empty store
  | put(key: cli.AnyText, value: cli.AnyText)  // add or replace a record
  | get(key: cli.AnyText)  // print a record's value
  | delete(key: cli.AnyText)  // remove a record, if it's there
  | clear  // remove every record, and give back the store's room
  | run  // make the edits on standard input: put KEY VALUE, delete KEY, commit
  | scan  // print every record, in the order of their keys
  | status  // print the count for each layout, and which releases can open the store
  | blockers(target: Release)  // say what blocks a rollback to release TARGET
  | downgrade(target: Release)  // convert the pages that release TARGET can't read
  | hold(target: Release)  // have every release write only what release TARGET can read
  | unhold  // remove the hold
  | check  // read every page, and compare it with the counts

Options is cli.Cli { store as "STORE", command as "COMMAND" }
Settings is cli.Cli { release as "-r --release N", kill_at as "--kill-at STEP" }

// Whether a -h or --help comes where it may have been meant as a key or a value. `command` is the
// one that the parser had reached. It reports `STORE put KEY -h` just as it does `STORE help put`,
// so only the words can tell those apart.
pub fn has_misplaced_help(words: [Text], command: Str) -> Bool {
  if command is not "put" | "get" | "delete" { return false }

  at = words.find_where(word => word is "-h" | "--help" | "--") else return false
  words[at] != "--" and not is_help_command(words[..at])
}

fn is_help_command(words: [Text]) -> Bool { operands(words) is [_store, "help", ..] }

fn operands(words: [Text]) -> List<Text> {
  var found = List<Text>(), is_option_value = false
  for word in words {
    if not word.starts_with("-") and not is_option_value { found.push(word) }
    is_option_value = takes_value(word)
  }

  found
}

// The parser is asked, so that `Settings` is the only list of the options.
fn takes_value(word: Str) -> Bool {
  _ = cli.parse<Settings>("pagestore", [word]) catch e { return e.reason is :missing_value }
  false
}
