// The form that a design has in its file.
part of design

pub Design is Json { is_saved = true }

pub fn Design.to_json(self) -> Text { json.pretty(json.encode_deep(self)) + "\n" }

pub fn Design.from_json(saved: [u8]) -> Design {
  claim if succeeds { result.has_one_spelling() }

  // It's the design that the file holds, and a file whose names are in order is never refused.
  claim if json.decode_saved<Design>(saved) returns held {
    succeeds == (held.has_one_spelling() and held.has_tidy_names())
      and (fails or identical(result, held))
  }

  design = json.decode_saved<Design>(saved)
  design.check_names()
  design
}

const example_json: [u8] = embed "example.json"

// A relay satellite whose spares are less independent than they look.
pub fn example() -> Design {
  Design.from_json(example_json) catch _ { panic("the example is a valid design") }
}
