// A piece's folder, which holds its table and its note lists.
import io
import json
import tasks
import ./note_list { Passage }
import ./song { Song }
import ./survey { Survey }

const kept_prefix = "table-kept-"

// The locks that keep other copies of the program out. A lock is on a folder and not on its name,
// so there's one for each folder that has had the piece's name. They're in a port because the
// screen's state is copied for each key, and a lock can't be.
pub shared port Locks = HeldLocks { has, add }

pub type HeldLocks { held: List<(io.Stat, io.Lock)> = [] }

pub fn HeldLocks.new() -> HeldLocks { HeldLocks {} }

pub fn HeldLocks.has(self, folder: io.Stat) -> Bool {
  @held.any(each => each.0.is_same_file(folder))
}

pub fn HeldLocks.add(edit self, folder: io.Stat, take lock: io.Lock) { @held.push((folder, lock)) }

// Makes sure that this copy has the folder that's now at this path, and keeps it until it ends. It
// fails with `:busy` if another copy has it.
pub fn hold(folder: Path) {
  claim never uses files except [files.read, io.Folder.open_to_edit, io.Folder.lock]
  claim if succeeds {
    Locks.has returned true or (io.Folder.lock returned _ and Locks.add called)
  }

  opened = io.Folder.open_to_edit(folder)
  identity = opened.stat() else fail io.error(folder, :missing)
  if not Locks.has(identity) { Locks.add(identity, opened.lock(wait: 0s)) }
}

pub type OpenElsewhere { file_name: Text }

pub OpenElsewhere is Shown {
  fn text(self) -> LogLine {
    "the piece is open somewhere else, so {@file_name} can't be written"
  }
}

// The folder may have been replaced since the last save. A failure names the file.
fn hold_to_save(folder: Path, file_name: Str) {
  hold(folder) catch e {
    if e.reason is :busy { fail OpenElsewhere { file_name } }
    fail io.error(path_in(folder, file_name), e.reason)
  }
}

// What this run knows of table.json, so that a save can tell if it was changed outside.
pub type TableFile {
  // What the program last read or wrote. A save that fails may have replaced the file all the same,
  // so until one works, this also has what it tried to write.
  own: List<Frozen<List<u8>>> = [],
  pub readonly kept: List<Text> = [],  // The names of the files that were kept, oldest first.
  is_kept_since_save: Bool = false,
}

pub fn TableFile.new() -> TableFile { TableFile {} }

fn table_path(folder: Path) -> Path { "{folder}/table.json" }

fn path_in(folder: Path, name: Str) -> Path { "{folder}/{name}" }

fn read_if_there(path: Path) -> List<u8>? {
  claim if succeeds {
    match result {
      some(contents) => last io.read(path, _) returned contents
      none => io.read(path, _) failed io.Error { reason: :missing, .. }
    }
  }

  io.read(path) catch io.Error { reason: :missing, .. } { none }
}

// Returns none if no table has been saved there.
pub fn TableFile.load(edit self, folder: Path) -> Song? {
  claim every own in @own {
    (old @own).has(own)
      or any read_if_there(from) returned found { from == table_path(folder) and found == own[..] }
  }

  contents = try read_if_there(table_path(folder))
  @own = [Frozen.of(contents)]
  json.decode_saved<Song>(contents)
}

// Says whether table.json is a table that the program could open now.
pub fn has_table(folder: Path) -> Bool {
  claim never uses files except [files.read]
  claim if result {
    any io.read(path, _) returned contents {
      path == table_path(folder) and json.decode_saved<Song>(contents) returned _
    }
  }

  {
    // Reading a pipe would wait for ever.
    if io.stat(table_path(folder))?.kind != :file { return false }
    _ = json.decode_saved<Song>(io.read(table_path(folder)))
  } catch _ {
    return false
  }

  true
}

pub fn table_text(song: Song) -> Text { json.pretty(json.encode(song)) }

pub fn TableFile.save(edit self, folder: Path, song: Song) {
  claim if succeeds { io.save returned _ }

  // Nothing is written until this very save has made sure of the folder.
  claim before io.save(_, _, _) { hold(folder) returned _ }
  claim before io.save_new(_, _, _) { hold(folder) returned _ }

  // Only table.json is replaced, and only if it was missing, was the program's own or has been
  // kept.
  claim never uses files except [files.read, hold, io.save, io.save_new, io.sync_parent]
  claim before io.save(path, _, _) {
    path == table_path(folder) and any read_if_there(from) returned contents {
      from == path
        and if contents is some(found) {
          (old @own).any(own => own[..] == found)
            or any TableFile.keep(_, _, kept) returned _ { kept == found }
        }
    }
  }

  // Nothing becomes the program's own unless it tries to write it.
  claim every own in @own { (old @own).has(own) or io.save(_, own[..], _) called }
  claim if succeeds { @own.size == 1 and io.save(_, @own[0][..], _) returned _ }

  hold_to_save(folder, "table.json")
  check_replaceable(folder)
  contents = Frozen.of("{table_text(song)}\n".into_bytes())
  if read_if_there(table_path(folder)) is some(found) {
    if not @own.any(own => own[..] == found) { @keep(folder, found) }
    @own.retain(own => own[..] == found)
  }

  @own.push_unique(contents)
  io.save(table_path(folder), contents)
  (@own, @is_kept_since_save) = ([contents], false)
}

// Reading a pipe would wait for ever, and a save follows a link, even to a kept file.
fn check_replaceable(folder: Path) {
  path = table_path(folder)
  target = io.stat(path) else return
  if target.kind is not :file | :folder { fail io.error(path, :not_file) }
  if io.stat_no_follow(path)?.kind != :link { return }
  for entry in io.list(folder) {
    if entry.name.starts_with(kept_prefix) and entry.stat.is_same_file(target) {
      fail io.error(path, :link)
    }
  }
}

fn TableFile.keep(edit self, folder: Path, contents: [u8]) {
  claim if succeeds {
    @kept.last() is some(name)
      and (io.save_new(path_in(folder, name), contents, _) returned _
        or (read_if_there(path_in(folder, name)) returned some(contents)
          and io.sync_parent returned _))
  }

  // A failed save is tried again every half second, which mustn't fill the folder with copies.
  if @is_kept_since_save and @kept.last() is some(name) {
    path = path_in(folder, name)
    if read_if_there(path) == contents { return io.sync_parent(path) }
  }

  name = free_kept_name(folder)
  path = path_in(folder, name)
  io.save_new(path, contents) catch e {
    // If only the folder's sync failed, the file is there.
    if read_if_there(path) == contents { @add_kept(name) }
    fail e
  }

  @add_kept(name)
}

fn TableFile.add_kept(edit self, name: Str) {
  @kept.push(name)
  @is_kept_since_save = true
}

fn free_kept_name(folder: Path) -> Text {
  var number = 1
  loop {
    name = "{kept_prefix}{number}.json"
    if not io.exists(path_in(folder, name)) { return name }
    number += 1
  }
}

// Returns how many notes it listed.
pub fn save_note_list(folder: Path, survey: Survey, passage: Passage) -> Int {
  // An unfinished survey's span is only a part of the one that was asked for.
  proved require survey.is_finished()

  claim never uses files except [hold, io.save_with]
  claim before io.save_with(_, _, _) { hold(folder) returned _ }

  hold_to_save(folder, passage.file_name)
  var count = 0
  path: Path = "{folder}/{passage.file_name}"
  io.save_with(path, add => count = note_list.write(survey, passage, part => {
    // A signal is only noticed at a wait, and writing to a file isn't one.
    if not tasks.yield_now() { fail io.error(path, :canceled) }
    add(part)
  }))

  count
}
