// The whole quilt as an SVG picture, in color or in gray.
import markup
import ./cloth
import ./geometry { Point }
import ./quilt { Quilt }

const longer_side_pixels = 960.0

pub fn in_color(quilt: Quilt) -> Text {
  fills = List.filled_by(quilt.plan.fabrics.size, number => cloth.paint(number))
  definitions = cloth.definitions(quilt.plan.fabrics, cloth.tile_for(quilt.plan.block))
  draw(quilt, quilt.plan.title, Palette { binding: "#4a3b33", fills, definitions })
}

// Shows only how light each fabric is, which is how quilters judge whether a pattern shows.
pub fn in_gray(quilt: Quilt) -> Text {
  fills = quilt.plan.fabrics.map(fabric => "{fabric.gray()}")
  draw(quilt, "{quilt.plan.title}, in gray", Palette { binding: "#3e3e3e", fills, definitions: "" })
}

// `fills` has a paint for each fabric, and `definitions` has whatever those refer to.
data Palette { binding: Text, fills: List<Text>, definitions: Html }

fn draw(quilt: Quilt, title: Str, palette: Palette) -> Text {
  var patches = List<Html>()
  for number, patch in quilt.layout.patches {
    fill = palette.fills[quilt.fabric_at[number]]
    hint = "{patch.name()}: {quilt.fabric(number).name}"
    patches.push("""
      <path d="{path_data(patch.outline)}" fill="{fill}"><title>{hint}</title></path>

      """)
  }

  top_width = F64(quilt.plan.grid.columns * quilt.plan.block.side())
  top_height = F64(quilt.plan.grid.rows * quilt.plan.block.side())
  binding = max(top_width, top_height) / 64.0
  width = top_width + 2.0 * binding
  height = top_height + 2.0 * binding
  zoom = longer_side_pixels / max(width, height)
  document: Html = """
    <svg xmlns="http://www.w3.org/2000/svg" width="{(width * zoom).ceil()}" height="{(height * zoom).ceil()}" viewBox="{-binding} {-binding} {width} {height}">
    <title>{title}</title>
    {palette.definitions}
    <rect x="{-binding}" y="{-binding}" width="{width}" height="{height}" rx="{binding / 2.0}" fill="{palette.binding}"/>
    <g stroke="#000" stroke-opacity="0.18" stroke-width="{min(binding / 16.0, 0.25)}" stroke-linejoin="round">
    {patches}</g>
    </svg>

    """
  document.xml()
}

// A hole's loop runs the other way around, so SVG leaves it unfilled.
pub fn path_data(outline: [List<Point>]) -> Text {
  outline.map(corners => "M{corners.map(point => "{point.x} {point.y}").join("L")}Z").join("")
}
