// Keeps a design in its file.
import io
import ./design { BadName, Design }

// `contents` is what the file held when this program last read or wrote it, or none if it was
// missing. A save that fails may still have replaced it, so `attempted` is what that save wrote.
pub type DesignFile {
  pub readonly path: Path,
  contents: Frozen<List<u8>?>,
  attempted: Frozen<List<u8>?> = Frozen.of(none),
}

pub data Problem { message: Text }

// A missing file is an empty design. It isn't created until there's something to save.
pub fn open(path: Path) -> (DesignFile, Design) {
  claim never uses files except [io.read]
  claim before io.read(source, _) { identical(source, path) }
  claim if succeeds { identical(result.0.path, path) }

  // A DesignFile is the only way to save, so a file that can't be read is never overwritten.
  claim if succeeds {
    io.read failed io.Error { reason: :missing, .. }
      or (last Design.from_json returned saved and identical(result.1, saved))
  }

  contents = io.read(path) catch e {
    if e.reason is :missing {
      return (DesignFile { path, contents: Frozen.of(none) }, Design {})
    }

    fail Problem { message: "{e}" }
  }

  saved = Design.from_json(contents) catch e {
    fail Problem { message: "{path.display()} isn't a valid design: {e}" }
  }

  (DesignFile { path, contents: Frozen.of(contents) }, saved)
}

pub fn DesignFile.exists(self) -> Bool { @contents.value is not none }

// Fails if someone else has changed the file, since saving would erase their work.
pub fn DesignFile.save(edit self, current: Design) {
  claim if succeeds { io.update returned _ }
  claim never uses files except [io.update]
  claim before io.update(path, _, _, _) { identical(path, old @path) }

  text = current.to_json() catch _ { fail Problem { message: "its groups are nested too deeply" } }
  io.update(copy @path, wait: 2s, found => {
    if found is some(bytes) and bytes != text.bytes and not @is_ours(bytes) {
      fail Problem { message: "another program has changed the file" }
    }

    @contents = Frozen.of(copy found)
    @attempted = Frozen.of(copy text.bytes)
    copy text.bytes
  }) catch io.Error(e) {
    fail Problem { message: "{e}" }
  }

  @contents = replace(edit @attempted, Frozen.of(none))
}

fn DesignFile.is_ours(self, bytes: [u8]) -> Bool {
  (@contents.value is some(known) and known == bytes)
    or (@attempted.value is some(tried) and tried == bytes)
}

// Saves `text` in a new file beside this one, under the lowest free number, and returns its path.
pub fn DesignFile.save_beside(self, text: Str) -> Path {
  // io.save_new_private never replaces anything, and nobody else can read what it writes.
  claim never uses files except [io.save_new_private]
  claim before io.save_new_private(path, _, _) {
    any number: Int { identical(path, @unsaved_path(number)) }
  }

  claim if succeeds {
    any io.save_new_private(path, bytes, _) returned _ {
      identical(path, result) and bytes == text.bytes
    }
  }

  var number = 0
  loop {
    number += 1
    path = @unsaved_path(number)
    io.save_new_private(path, text, wait: 500ms) catch e {
      // A name that's busy is being taken by another window.
      if e.reason is :exists | :busy { continue }
      fail Problem { message: "{e}" }
    }

    return path
  }
}

fn DesignFile.unsaved_path(self, number: Int) -> Path { "{@path}.unsaved-{number}" }
