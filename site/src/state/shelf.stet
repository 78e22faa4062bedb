// The earlier pieces. They're kept as files, which outlast a crash, and don't take up the few
// megabytes in which the hoop's piece is saved.
import browser
import json
import storage
import widgets/dialog
import widgets/toasts
import ../sketch/design { Design }
import ../sketch/earlier { EarlierPiece, is_own_work, key_for, key_prefix }

// The newest is first.
pub var pieces = List<EarlierPiece>()

live other_tabs = storage.watch(key_prefix, on.outside_change: load())

task load_on_arrival { load() }

action load() {
  restart if running

  stored = await Storage.files(key_prefix) else return
  var found = List<EarlierPiece>()
  for (key, file) in stored {
    // A key names its contents, so a piece that has been read once needn't be read again.
    known = @pieces.first_where(piece => piece.key == key)?.design
    found.push(EarlierPiece { key, design: known else await read_design(file) })
  }

  @pieces = found.reversed()
}

fn read_design(file: File) -> Design? { json.try_decode<Design>(try await Files.read_text(file)) }

// Returns true once the piece is on disk, or at once if it needn't be. It doesn't go by `pieces`,
// since a tab that was frozen may not have heard what the others added or removed.
pub fn keep(design: Design) -> Bool {
  claim if result and is_own_work(design) {
    any_holds returned true or Storage.set_file returned true
  }

  if not is_own_work(design) { return true }
  stored = await Storage.files(key_prefix) else return false
  text = json.encode(design)
  key = key_for(text, stored.map(entry => entry.0))
  is_kept = await any_holds(stored, text) or await Storage.set_file(key, File([text], "piece.json"))
  load()
  is_kept
}

fn any_holds(stored: [(Text, File)], text: Str) -> Bool {
  for (_, file) in stored {
    if Files.size(file) == text.size and await Files.read_text(file) == text { return true }
  }

  false
}

pub action ask_to_remove(key: Text) {
  overlap if running

  is_confirmed = await dialog.confirm(
    "Remove this earlier piece?",
    detail: "That can't be undone.",
    accept: "Remove",
    is_destructive: true,
  )
  if is_confirmed { await erase(key) }
}

fn erase(key: Str) {
  if not await Storage.set_file(key, none) {
    toasts.show("The browser couldn't remove that piece.", kind: :error)
  }

  load()
}
