// A piece's folder, which holds its table and its note lists.
import io
import json
import tasks
import ./note_list { Passage }
import ./song { Song }
import ./survey { Survey }

// Returns none if no table has been saved there.
pub fn load_table(folder: Path) -> Song? {
  contents = io.read("{folder}/table.json") catch io.Error { reason: :missing, .. } { return none }
  json.decode_saved<Song>(contents)
}

pub fn table_text(song: Song) -> Text { json.pretty(json.encode(song)) }

pub fn save_table(folder: Path, song: Song) {
  claim if succeeds { io.save returned _ }

  io.save("{folder}/table.json", "{table_text(song)}\n")
}

// Returns how many notes it listed.
pub fn save_note_list(folder: Path, survey: Survey, passage: Passage) -> Int {
  // An unfinished survey's span is only a part of the one that was asked for.
  proved require survey.is_finished()

  var count = 0
  path: Path = "{folder}/{passage.file_name}"
  io.save_with(path, add => count = note_list.write(survey, passage, part => {
    // A signal is only noticed at a wait, and writing to a file isn't one.
    if not tasks.yield_now() { fail io.error(path, :canceled) }
    add(part)
  }))

  count
}
