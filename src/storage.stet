// Loads and saves the history, which is kept as JSON in a folder of its own.
import io
import json
import ./history { History }

pub data Unreadable { path: Text, reason: Text }

Unreadable is Shown {
  fn text(self) -> Text { "{@path} isn't a history that can be read: {@reason}" }
}

fn path_in(folder: Path) -> Path { "{folder}/history.json" }

// Only a history that isn't there is empty. Treating a damaged one so would erase it.
pub fn load(folder: Path) -> History {
  claim before io.read(from, _) { from == path_in(folder) }
  claim if succeeds {
    (last io.read returned bytes
        and json.decode_saved<History>(bytes) returns held
        and identical(result, held))
      or (io.read failed io.Error { reason: :missing, .. } and result.accepted.is_empty())
  }

  path = path_in(folder)
  saved = io.read(path) catch io.Error { reason: :missing, .. } { return History { accepted: [] } }
  json.decode_saved<History>(saved) catch e {
    fail Unreadable { path: path.display(), reason: "{e}" }
  }
}

fn written(kept: History) -> Text { json.pretty(json.encode(kept)) + "\n" }

pub fn save(folder: Path, updated: History) {
  claim before io.save(to, bytes, _) { to == path_in(folder) and bytes == written(updated) }
  claim if succeeds { io.save returned _ }
  claim never uses files except [io.save]

  io.save(path_in(folder), written(updated))
}
