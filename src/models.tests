// Slow, plain models of the rules on a quilt, for the tests to share. They're kept apart from the
// code and from the claims, so that one slip can't change both.
import ./block { Role }
import ./quilt { Quilt }
import ./samples

// The patches that have this role and aren't pinned.
pub fn free(quilt: Quilt, role: Role) -> List<Size> {
  List
    .filled_by(quilt.plan.pins.size, patch => Size(patch))
    .filter(patch => quilt.plan.pins[patch] is none and quilt.layout.patches[patch].role == role)
}

// For each patch, the fabrics that are spare for it if they're dealt this way.
fn spares_for(quilt: Quilt, fabric_at: [Size]) -> List<List<Size>> {
  accents = free(quilt, :accent)
  var spares = List.filled(fabric_at.size, List<Size>())
  for number, fabric in quilt.plan.fabrics {
    is_left = fabric_at.count(each => each == number) < fabric.count
    holders = accents.filter(accent => fabric_at[accent] == number)
    for patch, own in fabric_at {
      is_at_hand = is_left or holders.any(accent => samples.fits(quilt.plan, accent, own))
      if is_at_hand and samples.fits(quilt.plan, patch, number) { spares[patch].push(number) }
    }
  }

  spares
}

// The fabric of each of the role's labels that's pinned to just one, in every block.
fn pinned_throughout(quilt: Quilt, role: Role) -> List<Size> {
  var fabrics = List<Size>()
  for shape, drawn in quilt.plan.block.shapes {
    pins = quilt.layout.blocks.map(placed => quilt.plan.pins[placed.first_patch + shape])
    if drawn.role == role and pins[0] is some(fabric) and pins.all(pin => pin == fabric) {
      fabrics.push(fabric)
    }
  }

  fabrics
}

// Whether dealing the fabrics this way leaves a light patch and a dark one alike, though a spare
// fabric would tell them apart. It tries every pair.
pub fn blurs(quilt: Quilt, fabric_at: [Size]) -> Bool {
  lightnesses = quilt.plan.fabrics.map(fabric => fabric.lightness())
  spares = spares_for(quilt, fabric_at).map(fabrics => fabrics.map(fabric => lightnesses[fabric]))
  (lights, darks) = (free(quilt, :light), free(quilt, :dark))
  blurs_free_pair = lights.any(light_patch => darks.any(dark_patch => {
    (light, dark) = (lightnesses[fabric_at[light_patch]], lightnesses[fabric_at[dark_patch]])
    light < dark + 10
      and (spares[light_patch].any(spare => spare >= light + 10)
        or spares[dark_patch].any(spare => spare <= dark - 10))
  }))

  blurs_pinned_dark = pinned_throughout(quilt, :dark).any(pinned => lights.any(patch => {
    (light, dark) = (lightnesses[fabric_at[patch]], lightnesses[pinned])
    light < dark + 10 and spares[patch].any(spare => spare >= light + 10 and spare >= dark + 10)
  }))

  blurs_pinned_light = pinned_throughout(quilt, :light).any(pinned => darks.any(patch => {
    (light, dark) = (lightnesses[pinned], lightnesses[fabric_at[patch]])
    light < dark + 10 and spares[patch].any(spare => spare <= light - 10 and spare <= dark - 10)
  }))

  blurs_free_pair or blurs_pinned_dark or blurs_pinned_light
}

// Whether dealing the fabrics this way puts a dark one in a light patch while a light one is spare
// for it, or the reverse.
pub fn has_wrong_shade(quilt: Quilt, fabric_at: [Size]) -> Bool {
  shades = quilt.plan.fabrics.map(fabric => fabric.shade().name)
  spares = spares_for(quilt, fabric_at)
  [(Role.light, "dark"), (Role.dark, "light")].any(
    ((role, wrong)) => free(quilt, role).any(patch => {
      shades[fabric_at[patch]] == wrong and spares[patch].any(spare => shades[spare] == role.name)
    })
  )
}

// Whether sewing this would break a pin, need a scrap that doesn't fit or blur the pattern.
pub fn forbids(quilt: Quilt, fabric_at: [Size]) -> Bool {
  for patch, number in fabric_at {
    if (quilt.plan.pins[patch] else number) != number
        or not samples.fits(quilt.plan, patch, number) {
      return true
    }
  }

  blurs(quilt, fabric_at)
}
