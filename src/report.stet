// Prints a tree as annotated source: a marker, a file and line, the statement and a note.
import ./tree { Tree }

// The lines of a tree, laid out once and then annotated for each step.
pub type Listing { rows: List<Text>, width: Int }

pub fn Listing.of(tree: Tree) -> Listing {
  places = tree.nodes.map(node => node.line.place.file_and_line())
  place_width = widest(places)
  var rows = List<Text>()
  for at, node in tree.nodes {
    rows.push("{places[at].pad_end(place_width)}  {"  ".repeat(node.line.depth)}{node.line.label}")
  }

  Listing { width: widest(rows), rows }
}

fn widest(texts: [Text]) -> Int { texts.map(text => text.char_count()).max() else 0 }

pub fn Listing.plain(self) -> Text { @rows.map(row => "{row}\n").join("") }
