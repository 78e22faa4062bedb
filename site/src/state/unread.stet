// The notice that the saved piece couldn't be read.
import ./stored

// This outlasts the next save, after which the piece can be read again.
pub var shows_notice = false

pub fn notice_if_unreadable() {
  if stored.is_unreadable { @shows_notice = true }
}

pub fn dismiss() { @shows_notice = false }

task watch {
  restart on stored.is_unreadable

  notice_if_unreadable()
}
