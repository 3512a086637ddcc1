// Which dialog is open over the drill, if any.
import ./session

pub type Dialog = findings | help
pub var shown: Dialog? = none

// A roll doesn't wait, so nothing may cover it.
pub fn open(dialog: Dialog) {
  if session.phase != :rolling { @shown = dialog }
}

pub fn close() { @shown = none }
