// The dialog that covers the page.
import ./aim

pub type Overlay = menu | help

pub var shown: Overlay? = none

pub fn open(chosen: Overlay) {
  // The plate would still hear a held press being let go, from behind the dialog.
  aim.cancel_press()
  @shown = chosen
}

pub fn close() { @shown = none }
