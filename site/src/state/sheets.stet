// Which of the page's dialogs is open.

pub type Sheet = paste | layout | help

pub var current: Sheet? = none

pub fn open(sheet: Sheet) { @current = sheet }

pub fn close() { @current = none }
