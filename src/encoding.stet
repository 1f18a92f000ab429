// What the tool has to know about text files.

// Some editors begin a UTF-8 file with this. It's no part of the text.
pub const byte_order_mark = "\u{feff}"
