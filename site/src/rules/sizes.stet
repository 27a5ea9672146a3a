// The sizes in which capacity is sold. A link may still have any other, as older equipment does.
import ./plan { Mbps, Medium }

pub table sizes_of(medium: Medium) -> List<Mbps> {
  :undersea  => [1000, 2500, 10_000, 40_000, 100_000]
  :microwave => [100, 200, 400, 600, 1000, 2000]
  :satellite => [50, 100, 200, 400, 1000, 2000, 4000]
}

pub fn size_to_order(medium: Medium, need: Int) -> Mbps {
  claim is_size_to_order(result, medium, need)

  sizes = sizes_of(medium)
  sizes.first_where(size => size >= need) else sizes[sizes.size - 1]
}

// It's the smallest size that meets the need, or the largest if none does.
pub spec fn is_size_to_order(order: Mbps, medium: Medium, need: Int) -> Bool {
  sizes_of(medium).has(order) and every size in sizes_of(medium) {
    if size >= need { need <= order <= size } else { size <= order }
  }
}
