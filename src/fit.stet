// Which fabrics each patch can be cut from. Patches that take just the same fabrics are in one
// class, so the search has only a few kinds of patch to tell apart.

// The class that takes every fabric. It's always there, even if it has no patches.
pub const any_fabric = 0

pub type Fit {
  pub readonly takes: List<List<Bool>>,       // For each class, and then for each fabric.
  pub readonly class_at: List<Size>,          // For each patch.
  pub readonly patches_in: List<List<Size>>,  // For each class.
}
  claim @patches_in.size == @takes.size > 0
  claim every row in @takes { row.size == @takes[any_fabric].size }
  claim every is_taken in @takes[any_fabric] { is_taken }
  claim every patch, class in @class_at { class < @takes.size and @patches_in[class].has(patch) }

pub spec fn Fit.is_for(self, patches: Int, fabrics: Int) -> Bool {
  @class_at.size == patches and @takes[any_fabric].size == fabrics
}

// `shapes` says which fabrics each of the block's shapes takes, and `shape_at` is for each patch.
pub fn Fit.new(shapes: [List<Bool>], shape_at: [Size], fabrics: Size) -> Fit {
  proved require every shape in shapes { shape.size == fabrics }

  claim result.is_for(shape_at.size, fabrics)
  claim every patch, class in result.class_at { result.takes[class] == shapes[shape_at[patch]] }
  claim if every shape in shapes { shape.all(is_taken => is_taken) } { result.is_total() }

  var takes: List<List<Bool>> = [List.filled(fabrics, true)], classes = List<Size>()
  for at, shape in shapes {
    invariant classes.size == at
    invariant every done, class in classes { class < takes.size and takes[class] == shapes[done] }

    classes.push(takes.find(shape) else takes.size)
    takes.push_unique(shape)
  }

  var class_at = List<Size>(), patches_in = List.filled(takes.size, List<Size>())
  for patch, shape in shape_at {
    class = classes[shape]
    class_at.push(class)
    patches_in[class].push(patch)
  }

  Fit { takes, class_at, patches_in }
}

pub fn Fit.allows(self, patch: Size, fabric: Size) -> Bool { @takes[@class_at[patch]][fabric] }

// Whether every fabric fits every patch.
pub fn Fit.is_total(self) -> Bool { @takes.size == 1 }

// Whether the fabric fits any patch at all.
pub fn Fit.has_use_for(self, fabric: Size) -> Bool {
  @patches_in.any(patches => patches.first() is some(patch) and @allows(patch, fabric))
}
