// Deals a whole quilt at once, so that every patch fits, as a flow of least cost. The flow runs
// from groups of patches that are alike to bins of fabrics that are alike, so the network stays
// small however large the quilt is.
import graph { Flow, Network }
import ./block { Role }
import ./fit { Fit }

// No dealing fits every patch, because the patches that need these fabrics outnumber them.
pub data Scarce { is_scarce: List<Bool> }

// Returns each patch's fabric. `cost` is for putting a fabric in a patch of some role, and no
// fabric may be pinned more often than its count.
pub fn deal(
  counts: [Size],
  pins: [Size?],
  fit: Fit,
  roles: [Role],
  cost: fn(Role, Size) -> u32,
) -> List<Size> {
  var left = copy counts, fabric_at = copy pins, patches = Map<Group, List<Size>>()
  for patch, pin in pins {
    if pin is some(fabric) {
      left[fabric] -= 1
    } else {
      patches.get_or_insert(Group { class: fit.class_at[patch], role: roles[patch] }, [])
        .push(patch)
    }
  }

  groups = patches.keys()
  var fabrics = Map<Bin, List<Size>>()
  for fabric in 0..counts.size {
    bin = groups.map(group => cost_if(fit.takes[group.class][fabric], cost(group.role, fabric)))
    fabrics.get_or_insert(bin, []).push(fabric)
  }

  var waiting = patches.values(), piles = fabrics.values()
  shares = share_out(
    waiting.map(group => group.size),
    piles.map(pile => Int(min(pile.sum(fabric => i128(left[fabric])), pins.size))),
    fabrics.keys(),
  ) catch scarce_bins {
    var is_scarce = List.filled(counts.size, false)
    for bin, pile in piles {
      for fabric in pile { is_scarce[fabric] = scarce_bins.is_scarce[bin] }
    }

    fail Scarce { is_scarce }
  }

  for share in shares {
    edit pile = piles[share.bin]
    for _ in 0..share.patches {
      while left[pile[pile.size - 1]] == 0 { _ = pile.pop() }
      fabric = pile[pile.size - 1]
      left[fabric] -= 1
      fabric_at[waiting[share.group].pop() else panic("a group gets what it needs")] = fabric
    }
  }

  fabric_at.map(fabric => fabric else panic("every group got what it needs"))
}

data Group { class: Size, role: Role }

// What a fabric costs each group, or none where it doesn't fit.
type Bin = List<u32?>

fn cost_if(fits: Bool, cost: u32) -> u32? {
  if fits { cost } else { none }
}

// A group gets this many patches from a bin.
data Share { group: Size, bin: Size, patches: Int }

// If the supplies can't meet the needs, this fails with the bins that are scarce.
fn share_out(needs: [Int], supplies: [Int], bins: [Bin]) -> List<Share> {
  first_bin = needs.size
  source = first_bin + bins.size
  sink = source + 1
  var pipes = List<Pipe>()
  for group, need in needs {
    pipes.push(Pipe { from: source, to: group, room: u32(need) })
  }

  for bin, costs in bins {
    pipes.push(Pipe { from: first_bin + bin, to: sink, room: u32(supplies[bin]) })
    for group, cost in costs {
      pipes.push(Pipe { from: group, to: first_bin + bin, cost: cost else continue })
    }
  }

  flow = cheapest_flow(pipes, source, sink, needs.sum())

  // The groups that went without can only reach bins that are used up.
  if flow.total < needs.sum() {
    fail Scarce { is_scarce: flow.is_source_side[first_bin..source] }
  }

  var shares = List<Share>()
  for at, pipe in pipes {
    if pipe.from < first_bin {
      shares.push(Share {
        group: pipe.from,
        bin: pipe.to - first_bin,
        patches: flow.edge_flows[at],
      })
    }
  }

  shares
}

data Pipe { from: Size, to: Size, room: u32 = u32.max_value(), cost: u32 = 0 }

// The sink is the last node.
fn cheapest_flow(pipes: [Pipe], source: Size, sink: Size, wanted: Int) -> Flow {
  network = Network.from_edges(sink + 1, pipes.map(pipe => (Int(pipe.from), Int(pipe.to))))
    else panic("the network has under 2^30 pipes")
  rooms = pipes.map(pipe => pipe.room)
  network.min_cost_flow(source, sink, rooms, pipes.map(pipe => pipe.cost), wanted)
}
