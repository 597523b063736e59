// Copies what's selected as its own spare, made of new parts that are just like the originals.
import ./design { Design, key_of }
import ./diagram { Name }

// The name of each original's copy.
type Copies = Map<Name, Name>

// Each copy takes the lowest number that's free, so an earlier original gets a lower one.
fn name_copies(design: Design, originals: [Name]) -> Copies {
  var taken = Set.of(design.known_names().map(name => key_of(name))), copies = Copies()
  for original in originals {
    stem = without_number(original)
    var number = 2
    while not taken.add(key_of("{stem} #{number}")) { number += 1 }
    copies[original] = "{stem} #{number}"
  }

  copies
}

// Drops an ending such as " #2".
fn without_number(name: Str) -> Str {
  (before, some(digits)) = name.cut_last('#') else return name
  if digits.is_empty() or not digits.bytes.all(byte => byte.is_digit()) { return name }
  before.strip_suffix(" ") else name
}
