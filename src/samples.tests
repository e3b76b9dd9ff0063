// The inputs that the tests of several modules share.
import ./design { Design }
import ./saved

pub const example: [u8] = embed "../examples/mail.json"

// The example's pages are Inbox, Compose, Settings and the piece Header.
pub fn example_design() -> Design { saved.decode(example) }

// The sizes of window at which a random design is tried.
pub type Width = Int where 1 <= it <= 60
pub type Height = Int where 1 <= it <= 12

// One of so few things that random steps often pick the same one.
pub const few = 4
pub type Few = Int where 0 <= it < few
