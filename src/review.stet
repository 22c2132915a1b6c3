// What the quilter should know about a finished design. This looks only at the quilt, and not at
// the critic's scores.
import ./fabric { clear_step }
import ./layout { Seam }
import ./quilt { Quilt }

pub fn matching_seams(quilt: Quilt) -> List<Seam> {
  // The list has every seam between matching prints, and nothing else.
  claim every seam in quilt.layout.seams {
    result.has(seam) == (print_at(quilt, seam.first) == print_at(quilt, seam.second))
  }

  claim every seam in result { quilt.layout.seams.has(seam) }

  // Wherever two patches touch and their prints match, it lists them, and only once.
  claim every second, patch in quilt.layout.patches {
    every first in 0..second {
      result.any(seam => seam.first == first and seam.second == second)
        == (quilt.layout.patches[first].touches(patch)
          and print_at(quilt, first) == print_at(quilt, second))
    }
  }

  claim layout.has_no_repeats(result)

  // She never sews a fabric to itself without a warning.
  claim every seam in quilt.layout.seams {
    if quilt.fabric_at[seam.first] == quilt.fabric_at[seam.second] { result.has(seam) }
  }

  quilt.layout.seams.filter(
    seam => quilt.fabric(seam.first).print == quilt.fabric(seam.second).print
  )
}

spec fn print_at(quilt: Quilt, patch: Size) -> Str {
  quilt.plan.fabrics[quilt.fabric_at[patch]].print
}

// The seams between a light position and a dark one, which draw the large pattern.
pub fn pattern_seams(quilt: Quilt) -> List<Seam> {
  patches = quilt.layout.patches
  quilt.layout.seams.filter(seam => patches[seam.first].role.is_opposite(patches[seam.second].role))
}

// How much lighter the seam's first patch is than its second.
fn step(quilt: Quilt, seam: Seam) -> Int {
  quilt.fabric(seam.first).lightness() - quilt.fabric(seam.second).lightness()
}

// The pattern's seams whose light side isn't clearly the lighter.
pub fn weak_seams(quilt: Quilt) -> List<Seam> {
  claim every seam: Seam {
    result.has(seam)
      == (quilt.layout.seams.has(seam)
        and (is_weak(quilt, seam.first, seam.second) or is_weak(quilt, seam.second, seam.first)))
  }

  pattern_seams(quilt)
    .filter(seam => quilt.layout.patches[seam.first].role.sign * step(quilt, seam) < clear_step)
}

// Whether these are a light position and a dark one, and the light one is less than 10 lighter.
spec fn is_weak(quilt: Quilt, light: Size, dark: Size) -> Bool {
  quilt.layout.patches[light].role == :light
    and quilt.layout.patches[dark].role == :dark
    and lightness_at(quilt, light) < lightness_at(quilt, dark) + 10
}

spec fn lightness_at(quilt: Quilt, patch: Size) -> Int {
  quilt.plan.fabrics[quilt.fabric_at[patch]].lightness()
}

pub type Service = light | dark | neither

// For each patch, whether it's lighter or darker than the fabrics across its pattern seams, with
// longer seams counting for more. A patch that has none serves as neither.
pub fn services(quilt: Quilt) -> List<Service> {
  claim result.size == quilt.fabric_at.size
  claim every patch, service in result {
    balance = quilt.layout.seams.sum(seam => lighter_by(quilt, patch, seam) * seam.length)
    (service == :light) == (balance > 0) and (service == :dark) == (balance < 0)
  }

  var balances = List.filled(quilt.fabric_at.size, 0)
  seams = pattern_seams(quilt)
  for at, seam in seams {
    invariant balances.size == quilt.fabric_at.size
    invariant every patch, balance in balances {
      balance == seams[..at].sum(done => lighter_by(quilt, patch, done) * done.length)
    }

    weighted = step(quilt, seam) * seam.length
    balances[seam.first] += weighted
    balances[seam.second] -= weighted
  }

  balances.map(balance => if balance > 0 {
    Service.light
  } else if balance < 0 {
    :dark
  } else {
    :neither
  })
}

// How much lighter the patch is than the one across the seam, if it's the patch's own seam and lies
// between a light position and a dark one. Otherwise 0.
spec fn lighter_by(quilt: Quilt, patch: Int, seam: Seam) -> Int {
  if patch != seam.first and patch != seam.second { return 0 }
  other = if patch == seam.first { seam.second } else { seam.first }
  match (quilt.layout.patches[patch].role, quilt.layout.patches[other].role) {
    (:light, :dark) | (:dark, :light) => lightness_at(quilt, patch) - lightness_at(quilt, other)
    else => 0
  }
}
