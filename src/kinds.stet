// The values of a kind. Neither looking one up nor describing them costs more as the kind grows.
import ./tokens { Name }

const max_listed = 50

// `names` has them as they were declared, with any repeats.
pub type Values { pub readonly names: List<Name>, texts: Set<Text> }
  claim every text: Text {
    @texts.has(text) == any name in @names { name.text == text }
  }

pub fn Values.of(take names: List<Name>) -> Values {
  Values { texts: Set.of(names.map(name => name.text)), names }
}

pub fn Values.has(self, text: Str) -> Bool { @texts.has(text) }

pub fn Values.describe(self) -> Text {
  listed = @names.first_items(max_listed).map(name => name.text).join(", ")
  if @names.size <= max_listed { return listed }
  "{listed} and {(@names.size - max_listed).with_commas()} more"
}
