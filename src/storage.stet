// Keeps a design in its file.
import io
import ./design { BadName, Design }

// `contents` is what the file held when this program last read or wrote it, or none if it was
// missing. A save that fails may still have replaced it, so `attempted` is what that save wrote.
pub type DesignFile {
  pub readonly path: Path,
  contents: Frozen<List<u8>?>,
  attempted: Frozen<List<u8>?> = Frozen.of(none),
}

pub data Problem { message: Text }

// A missing file is an empty design. It isn't created until there's something to save.
pub fn open(path: Path) -> (DesignFile, Design) {
  claim never uses files except [files.read]

  // A DesignFile is the only way to save, so a file that can't be read is never overwritten.
  claim if succeeds {
    io.read failed io.Error { reason: :missing, .. }
      or (last Design.from_json returned saved and identical(result.1, saved))
  }

  contents = io.read(path) catch e {
    if e.reason is :missing {
      return (DesignFile { path, contents: Frozen.of(none) }, Design {})
    }

    fail Problem { message: "{e}" }
  }

  saved = Design.from_json(contents) catch e {
    fail Problem { message: "{path.display()} isn't a valid design: {e}" }
  }

  (DesignFile { path, contents: Frozen.of(contents) }, saved)
}

pub fn DesignFile.exists(self) -> Bool { @contents.value is not none }

// Fails if someone else has changed the file, since saving would erase their work.
pub fn DesignFile.save(edit self, current: Design) {
  claim if succeeds { io.update returned _ }

  text = current.to_json() catch _ { fail Problem { message: "its groups are nested too deeply" } }
  io.update(copy @path, wait: 2s, found => {
    if found is some(bytes) and bytes != text.bytes and not @is_ours(bytes) {
      fail Problem { message: "another program has changed the file" }
    }

    @contents = Frozen.of(copy found)
    @attempted = Frozen.of(copy text.bytes)
    copy text.bytes
  }) catch io.Error(e) {
    fail Problem { message: "{e}" }
  }

  @contents = replace(edit @attempted, Frozen.of(none))
}

fn DesignFile.is_ours(self, bytes: [u8]) -> Bool {
  (@contents.value is some(known) and known == bytes)
    or (@attempted.value is some(tried) and tried == bytes)
}
