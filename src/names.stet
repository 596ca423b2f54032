// The names of parts, aircraft and positions. They become parts of folder names, and people spell
// them in either case, so each has one spelling inside the program.

// A position, an = and a serial number have to fit in the 255 bytes that Linux allows a name.
const max_name_bytes = 127

pub type Serial = Text        // in capitals
pub type Registration = Text  // in capitals
pub type Position = Text      // in lower case

// Something that has a folder, and that parts can be fitted to.
pub type Holder = aircraft(Registration) | part(Serial)

// Returns the registration or the serial number.
pub fn Holder.label(self) -> Str {
  match self {
    :aircraft(registration) => registration
    :part(serial) => serial
  }
}

pub Holder is Shown {
  fn text(self) -> Text {
    match self {
      :aircraft(registration) => "aircraft {registration}"
      :part(serial) => serial
    }
  }
}

// Whether a list of parts begins with `inner` and ends with `outer`.
pub spec fn links(chain: [Serial], inner: Holder, outer: Serial) -> Bool {
  chain.size > 0 and inner == Holder.part(chain[0]) and outer == chain[chain.size - 1]
}

// One position on one holder.
pub data Slot { holder: Holder, position: Position }

pub Slot is Shown {
  fn text(self) -> Text { "{@position} on {@holder}" }
}

pub const name_rule = "has to be 1 to {max_name_bytes} printable ASCII characters, "
  + "with no / or =, and no dot at the start"

pub fn is_name(text: Str) -> Bool {
  1 <= text.size <= max_name_bytes
    and text.trim().size == text.size
    and not text.starts_with(".")
    and text.bytes.all(byte => byte is ' '..='~' and byte != '/' and byte != '=')
}

expect is_name("ESN 77-a#2.1") and is_name("x".repeat(127))
expect not is_name(each("", "..", "a/b", "a=b", " a", "a\nb", "é", "x".repeat(128)))
