// Reads the pin lines, and works out which patches they pin.
part of plan

// Returns the pins as they were written, and then the fabric that's pinned to each patch.
fn read_pins(
  lines: [Line],
  patches: Size,
  grid: Grid,
  block: Block,
  cuts: [Cut],
  fabrics: [Fabric],
) -> (List<Pin>, List<Size?>) {
  claim if succeeds {
    (written, pins) = result
    pins.size == patches and pins_agree(pins, written, grid, block) and every pin in pins {
      if pin is some(number) { number < fabrics.size }
    }
  }

  var written_pins = List<Pin>(), pins = List<Size?>()
  pins.grow_to(patches, none)
  for line in lines {
    pin = read_pin(line, grid, block, fabrics)
    if cuts.get(pin.shape) is some(cut) and not fabrics[pin.fabric].fits(cut.size) {
      fail line.mistake(
        "{block.shapes[pin.shape].label} is cut {cut.size.text()}, which doesn't fit a scrap of '{fabrics[pin.fabric].name}'"
      )
    }

    add_pin(edit pins, pin, grid, block) catch clash {
      fail line.mistake(
        "{clash.place.name()} {block.shapes[pin.shape].label} is already pinned to '{fabrics[clash.fabric].name}'"
      )
    }

    written_pins.push(pin)
  }

  (written_pins, pins)
}

// Reads "R2C3 D1 Red dot", or "all D1 Red dot" for that patch of every block.
fn read_pin(line: Line, grid: Grid, block: Block, fabrics: [Fabric]) -> Pin {
  claim if succeeds {
    result.shape < block.shapes.size
      and result.fabric < fabrics.size
      and if result.place is some(place) { grid.has(place) }
  }

  words = line.text.words().list()
  [target, label, _, ..] = words
    else fail line.mistake("write a pin as: pin BLOCK PATCH FABRIC, as in: pin R2C3 D1 Red dot")
  place: Place? = if target.equals_no_case_ascii("all") {
    none
  } else {
    find_place(target, grid) else fail line.mistake("{not_a_block(target, grid)}, or 'all'")
  }

  shape = read_label(line, label, block)
  name = words[2..].join(" ")
  key = unicode.name_key(name)
  pinned = fabrics.find_where(each => unicode.name_key(each.name) == key)
    else fail line.mistake("there's no fabric called '{name}'")

  Pin { place, shape, fabric: pinned }
}

// In the block at this place, the patch is already pinned to this other fabric.
data Clash { place: Place, fabric: Size }

fn add_pin(edit pins: List<Size?>, pin: Pin, grid: Grid, block: Block) {
  proved require if pin.place is some(place) { grid.has(place) }

  claim pins.size == old pins.size
  claim if succeeds { pin.is_in(pins, grid, block) }

  // It only fills patches that it names, and that had no pin.
  claim every number, pinned in pins {
    pinned == (old pins)[number]
      or ((old pins)[number] is none and pinned == pin.fabric and pin.names(number, grid, block))
  }

  places = if pin.place is some(place) { [place] } else { grid.places() }
  for at, place in places {
    invariant every done in places[..at] {
      pins.get(patch_number(done, pin.shape, grid, block)) is some(pinned) and pinned == pin.fabric
    }

    edit pinned = pins[numbering.patch_at(place, pin.shape, grid, block)]
    if pinned is some(earlier) and earlier != pin.fabric { fail Clash { place, fabric: earlier } }
    pinned = pin.fabric
  }
}
