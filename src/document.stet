// The test's file, and its rescue copies. Saving never replaces what another program has written
// there, unless it's told to.
import io
import system { Setting }

const byte_order_mark = "\u{feff}"

pub type ChangedElsewhere {}

// `contents` is what the file held when it was last read or saved, or none if there was no file.
pub type Document { contents: Frozen<Text>?, has_byte_order_mark: Bool, uses_crlf: Bool }

// Returns the file's text, which is empty if there's no file yet.
pub fn open(path: Path) -> (Document, Text) {
  contents = io.read_text(path) catch io.Error { reason: :missing, .. } {
    return (Document { contents: none, has_byte_order_mark: false, uses_crlf: false }, "")
  }

  opened = Document {
    contents: Frozen.of(contents),
    has_byte_order_mark: contents.starts_with(byte_order_mark),
    uses_crlf: contents.contains("\r\n"),
  }

  (opened, contents.trim_prefix(byte_order_mark).replace("\r\n", "\n").replace("\r", "\n"))
}

// Returns whether the file is known to be as it was when it was last read or saved. This only
// reads, so it works on a disk that has since filled up.
pub fn Document.is_intact(self, path: Path) -> Bool {
  known = @contents else return false
  (io.read(path, max_bytes: known.size) == known.bytes) catch _ { false }
}

fn Document.encode(self, text: Str) -> Text {
  mark = if @has_byte_order_mark { byte_order_mark } else { "" }
  mark + (if @uses_crlf { text.replace("\n", "\r\n") } else { Text(text) })
}

pub fn Document.save(edit self, path: Path, text: Str, overwrites: Bool = false) {
  contents = @encode(text)
  io.update(path, found => {
    if found is some(bytes) and not overwrites {
      is_known = bytes == contents.bytes or (@contents is some(known) and bytes == known.bytes)
      if not is_known { fail ChangedElsewhere {} }
    }

    copy contents.bytes
  })

  @contents = Frozen.of(contents)
}

// Writes text that can't be saved to a new file beside the test's, and returns its path.
pub fn Document.rescue(self, path: Path, text: Str) -> Path {
  // No file is ever replaced.
  claim never uses files except [io.save_new]
  claim if succeeds { io.save_new returned _ }

  contents = @encode(text)
  var number = 0
  loop {
    number += 1
    rescued: Path = "{path}.rescued-{number}"
    io.save_new(rescued, contents) catch io.Error { reason: :exists, .. } { continue }
    return rescued
  }
}

// Returns the name of the highest-numbered rescue copy of this test.
pub fn last_rescue(file: Setting) -> Text? {
  path: Path = "{file}"
  prefix = "{try (try path.name()).bytes.utf8()}.rescued-"
  names = io.list_names("{file.parent_folder()}")
  copies = names.filter_map(name => {
    number = try (try name.strip_prefix(prefix)).parse_digits(10)
    (number, Text(name))
  })

  copies.max()?.1
}
