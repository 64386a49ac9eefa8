// What the tests look for on a screen. The notices are written out here, apart from view.stet, so
// that a change to their words fails a test.

pub const enlarge_request = "Enlarge the window to 80 by 24."
pub const quit_question = "Quit? Press y to quit, or any other key to keep playing."
pub const unsaved_warning = "Progress isn't being saved."

pub fn top_row(screen: Str) -> Text { screen.lines()[0].trim() }

// Returns what the round asks, such as "Find 7/12 (seven twelfths)."
pub fn goal(screen: Str) -> Text { screen.lines()[1].trim() }

// Returns the words with one space between them, so that a sentence is whole even if it wrapped.
pub fn unwrapped(screen: Str) -> Text { screen.words().list().join(" ") }
