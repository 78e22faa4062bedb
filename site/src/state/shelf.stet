// The earlier pieces. They're kept as files, which outlast a crash, and don't take up the few
// megabytes in which the hoop's piece is saved.
import browser
import json
import storage
import widgets/dialog
import widgets/toasts
import ../sketch/design { Design }
import ../sketch/earlier { Piece, key_for, key_prefix }

// The newest is first.
pub var pieces = List<Piece>()

live other_tabs = storage.watch(key_prefix, on.outside_change: load())

task load_on_arrival { load() }

action load() {
  restart if running

  if await read_stored() is some(stored) { @pieces = stored.reversed() }
}

// This is none if the browser refuses.
fn read_stored() -> List<Piece>? {
  var stored = List<Piece>()
  for (key, file) in try await Storage.files(key_prefix) {
    stored.push(Piece { key, design: await read_design(file) })
  }

  stored
}

fn read_design(file: File) -> Design? { json.try_decode<Design>(try await Files.read_text(file)) }

// Returns true once the piece is on disk. It doesn't go by `pieces`, since a tab that was frozen
// may not have heard what the others added or removed.
pub fn keep(design: Design) -> Bool {
  stored = await read_stored() else return false
  is_kept = stored.any(piece => piece.design == design)
    or await Storage.set_file(key_for(design, stored), File([json.encode(design)], "piece.json"))
  load()
  is_kept
}

pub action ask_to_remove(key: Text) {
  overlap if running

  is_confirmed = await dialog.confirm(
    "Remove this earlier piece?",
    detail: "That can't be undone.",
    accept: "Remove",
    is_destructive: true,
  )
  if is_confirmed { await erase(key) }
}

fn erase(key: Str) {
  if not await Storage.set_file(key, none) {
    toasts.show("The browser couldn't remove that piece.", kind: :error)
  }

  load()
}
