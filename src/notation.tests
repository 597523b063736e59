// A short notation for the tests' drawings. In "A (B | C D) 2(E | F | G)", A is followed by B with
// the spare branch C D, and then by a group that needs two of E, F and G.
import scan
import ./design { Design }
import ./diagram { Chain, Group, Name, Stage }
import ./odds { Odds }
import ./parts { Part, Parts }

const name_letters = ascii_set_where(c => c is 'A'..='Z' | 'a'..='z' | '0'..='9')

pub fn drawn(notation: Str) -> Chain {
  var input = scan.new(notation)
  read_chain(edit input)
}

fn read_chain(edit input: scan.Scanner) -> Chain {
  var chain = Chain()
  loop {
    word = input.eat_word(name_letters)
    is_name = not word.is_empty() and word.to_int() is none
    if is_name {
      chain.push(:block(word))
    } else if input.eat_token("(") {
      var branches: List<Chain> = [read_chain(edit input)]
      while input.eat_token("|") { branches.push(read_chain(edit input)) }
      if not input.eat_token(")") { panic("a group isn't closed") }
      chain.push(:group(Group { needed: word.to_int() else 1, branches }))
    } else {
      return chain
    }
  }
}

pub fn written(chain: [Stage]) -> Text {
  chain
    .map(stage => match stage {
      :block(name) => name
      :group(group) => {
        needed = if group.needed == 1 { "" } else { "{group.needed}" }
        "{needed}({group.branches.map(branch => written(branch)).join(" | ")})"
      }
    })
    .join(" ")
}

// Each pair is a part and a supply that circles it.
pub fn circled(circles: [(Name, Name)]) -> Parts {
  var known = Parts()
  for (name, supply) in circles { known.get_or_insert(name, Part {}).supplies.push(supply) }
  known
}

// Each pair is a part and its odds.
pub fn rated(notation: Str, estimates: [(Name, Odds)]) -> Design {
  Design {
    chain: drawn(notation),
    parts: Map.of(estimates, ((name, odds)) => (name, Part { odds })),
  }
}
