// The code of the refusal that the page answers by asking "Is this still right?".
pub const unconfirmed = "unconfirmed"
