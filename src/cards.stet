// The recipes as a sheet of picture cards, one for each block. Sizes are in pixels.
import markup
import unicode
import ./cloth
import ./layout { PlacedBlock }
import ./numbering
import ./picture
import ./quilt { Quilt }
import ./recipe

const cards_across = 3
const margin = 14
const header_height = 64
const heading_height = 36
const line_height = 19
const swatch_width = 22
const letter_width = 8        // Enough for most letters at the list's font size.
const least_card_width = 360  // Enough for a heading.
const least_block_side = 160
const least_square_side = 30  // Enough for a label.

// What's the same on every card.
data Card { width: Int, height: Int, block_side: Int, zoom: F64 }

pub fn draw(quilt: Quilt) -> Text {
  var lines = List<Text>()
  for patch, note in recipe.patch_notes(quilt) {
    aside = if note.is_empty() { "" } else { " ({note})" }
    lines.push("{quilt.layout.patches[patch].label}: {quilt.fabric(patch).name}{aside}")
  }

  card = measure(quilt, lines)
  var cards = List<Html>()
  for number, placed in quilt.layout.blocks {
    x = margin + number % cards_across * (card.width + margin)
    y = header_height + number / cards_across * (card.height + margin)
    cards.push("""
      <g transform="translate({x} {y})">
      <rect width="{card.width}" height="{card.height}" rx="6" fill="#fff" stroke="#cfc6b8"/>
      <text x="{margin}" y="24" font-size="14" font-weight="bold">{placed.place.name()}: {recipe.turning(placed.turns)}</text>
      {diagram(quilt, placed, card)}{fabric_list(quilt, placed, card, lines)}</g>

      """)
  }

  width = margin + cards_across * (card.width + margin)
  height = header_height + cards.size.ceil_div(cards_across) * (card.height + margin)
  document: Html = """
    <svg xmlns="http://www.w3.org/2000/svg" width="{width}" height="{height}" viewBox="0 0 {width} {height}" font-family="sans-serif" font-size="12" fill="#2b2622">
    <title>{quilt.plan.title}: recipes</title>
    {cloth.definitions(quilt.plan.fabrics, cloth.tile_for(quilt.plan.block))}
    <rect width="{width}" height="{height}" fill="#f6f2ea"/>
    <text x="{margin}" y="30" font-size="20" font-weight="bold">{quilt.plan.title}</text>
    <text x="{margin}" y="50">Sew each block as it's drawn, and then turn it as its card says. R2C3 goes in row 2, column 3.</text>
    {cards}</svg>

    """
  document.xml()
}

fn measure(quilt: Quilt, lines: [Text]) -> Card {
  block = quilt.plan.block
  block_side = max(least_block_side, least_square_side * block.cells_across)
  longest = lines.map(line => unicode.display_width(line)).max() else panic("a quilt has a patch")
  Card {
    width: max(least_card_width, 3 * margin + block_side + swatch_width + longest * letter_width),
    height: heading_height + max(block_side, block.shapes.size * line_height) + margin,
    block_side,
    zoom: F64(block_side) / F64(block.side()),
  }
}

// The block before it's turned, with a label on each patch.
fn diagram(quilt: Quilt, placed: PlacedBlock, card: Card) -> Html {
  var paths = List<Html>(), labels = List<Html>()
  for shape, drawn in quilt.plan.block.shapes {
    patch = numbering.patch_at(placed.place, shape, quilt.plan.grid, quilt.plan.block)
    paths.push("""
      <path d="{picture.path_data(drawn.outline)}" fill="{cloth.paint(quilt.fabric_at[patch])}"/>
      """)
    ink = if quilt.fabric(patch).lightness() < 55 { "#fff" } else { "#000" }
    x = (F64(drawn.middle.x) * card.zoom).round()
    y = (F64(drawn.middle.y) * card.zoom).round()
    labels.push("""
      <text x="{x}" y="{y}" dy="0.35em" fill="{ink}">{drawn.label}</text>
      """)
  }

  """
    <g transform="translate({margin} {heading_height})" text-anchor="middle" font-size="11" font-weight="bold">
    <g transform="scale({card.zoom})" stroke="#2b2622" stroke-width="{0.75 / card.zoom}" stroke-linejoin="round">{paths}</g>
    {labels}</g>

    """
}

fn fabric_list(quilt: Quilt, placed: PlacedBlock, card: Card, lines: [Text]) -> List<Html> {
  var items = List<Html>()
  x = 2 * margin + card.block_side
  for patch in placed.first_patch..placed.end_patch {
    y = heading_height + quilt.plan.shape_of(patch) * line_height
    items.push("""
      <rect x="{x}" y="{y}" width="15" height="15" fill="{quilt.fabric(patch).color}" stroke="#8c8378"/><text x="{x + swatch_width}" y="{y + 12}">{lines[patch]}</text>

      """)
  }

  items
}
