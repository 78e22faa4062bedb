// Puts another piece in the hoop, once the one that's there has been set aside.
import widgets/dialog
import ../sketch/design { Design }
import ./recovery
import ./shelf
import ./work

// Returns false if the old piece stays, because it couldn't be kept and mustn't be lost.
pub fn begin(next: Design) -> Bool {
  await recovery.wait()

  // The piece may change during either wait, here or in another tab, and is then set aside afresh.
  loop {
    work.read_again()
    outgoing = copy work.design
    if not await shelf.keep(outgoing) and not await agrees_to_lose() { return false }
    if work.replace_if_unchanged(outgoing, next) { return true }
  }
}

fn agrees_to_lose() -> Bool {
  await dialog.confirm(
    "This piece can't be kept",
    detail: "The browser couldn't store it with your earlier pieces. Replace it anyway?",
    accept: "Replace it",
    is_destructive: true,
  )
}
