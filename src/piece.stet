// A piece's folder, which holds its table.
import io
import json
import ./song { Song }

// Returns none if no table has been saved there.
pub fn load_table(folder: Path) -> Song? {
  contents = io.read("{folder}/table.json") catch io.Error { reason: :missing, .. } { return none }
  json.decode_saved<Song>(contents)
}

pub fn table_text(song: Song) -> Text { json.pretty(json.encode(song)) }

pub fn save_table(folder: Path, song: Song) {
  io.save("{folder}/table.json", "{table_text(song)}\n")
}
