// Paints a fabric for the pictures, with a motif that hints at its print.
import markup
import ./block { Block }
import ./fabric { Fabric }

// A print gets the first motif that has one of its words in the print's name.
table Motif | words: Str {
  dots      | "dot spot"
  stripes   | "stripe ticking seersucker"
  checks    | "check gingham plaid tartan homespun"
  flowers   | "flor flower bud daisy calico posy"
  leaves    | "leaf leaves vine sprig fern paisley"
  plain     | ""
}

fn motif_of(fabric: Fabric) -> Motif {
  Motif.all.first_where(motif => motif.words.words().any(word => fabric.print.contains(word)))
    else :plain
}

// On a tile that's 12 wide and 12 high.
fn Motif.drawing(self) -> Html {
  match self {
    :dots => """
      <circle cx="3" cy="3" r="1.3"/><circle cx="9" cy="9" r="1.3"/>
      """
    :stripes => """
      <path d="M1 0h2v12h-2zM4 0h.7v12h-.7zM7 0h2v12h-2zM10 0h.7v12h-.7z" opacity=".7"/>
      """
    :checks => """
      <path d="M0 0h6v12h-6z" opacity=".5"/><path d="M0 0h12v6h-12z" opacity=".5"/>
      """
    :flowers => """
      <circle cx="4" cy="2.3" r="1.1"/><circle cx="5.7" cy="3.5" r="1.1"/><circle cx="5" cy="5.5" r="1.1"/><circle cx="3" cy="5.5" r="1.1"/><circle cx="2.3" cy="3.5" r="1.1"/><circle cx="10" cy="10" r=".7"/>
      """
    :leaves => """
      <path d="M1 5q0-4 4-4q0 4-4 4zM7 7q4 0 4 4q-4 0-4-4z"/>
      """
    :plain => ""
  }
}

// What to fill a shape with, in a picture that has the `definitions`.
pub fn paint(number: Size) -> Text { "url(#fabric{number})" }

// Fits a few repeats of a motif across an average patch. It's in the block's units.
pub fn tile_for(block: Block) -> F64 { F64(block.side()) / F64(block.shapes.size).sqrt() / 2.5 }

// `tile` is how often a motif repeats, in the picture's own units.
pub fn definitions(fabrics: [Fabric], tile: F64) -> Html {
  var patterns = List<Html>()
  for number, fabric in fabrics {
    // The ink is faint, so that the fabric stays about as light as the quilter said.
    (ink, opacity) = if fabric.lightness() < 70 { ("#fff", 0.24) } else { ("#543", 0.16) }
    patterns.push("""
      <pattern id="fabric{number}" patternUnits="userSpaceOnUse" width="{tile}" height="{tile}" viewBox="0 0 12 12"><rect x="-1" y="-1" width="14" height="14" fill="{fabric.color}"/><g fill="{ink}" fill-opacity="{opacity}">{motif_of(fabric).drawing()}</g></pattern>

      """)
  }

  "<defs>\n{patterns}</defs>"
}

test "the motif follows the print, so matching fabrics look alike" {
  expect motif_of(fabric.parse("Black Pindot, black, 1")) == :dots
  expect motif_of(fabric.parse("Navy dot, navy, 1, Rosebud")) == :flowers
  expect motif_of(fabric.parse("Muslin, linen, 1")) == :plain
}
