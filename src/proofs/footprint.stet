part of footprint

// Dividing a pool's bytes by its unit loses nothing.
proof fn whole_units(found: [Region], unit: Int) {
  require unit == 1 or (unit > 1 and every region in found { region.page_size == unit })
  claim regions.total_bytes(found) / unit * unit == regions.total_bytes(found)
  claim every node: Size {
    regions.total_on(found, node) / unit * unit == regions.total_on(found, node)
  }

  if unit > 1 {
    sum_scaled(
      found,
      unit,
      region => region.pages.sum(),
      region => region.pages.sum() * region.page_size,
    )
    prove every node: Size {
      regions.total_on(found, node) == unit * found.sum(region => region.pages.get(node) else 0)
    } by {
      sum_scaled(
        found,
        unit,
        region => region.pages.get(node) else 0,
        region => (region.pages.get(node) else 0) * region.page_size,
      )
    }
  }
}

// However the regions are sorted into two lots, the lots add up to the whole.
proof fn splits(found: [Region], is_in: fn(Region) -> Bool, launch_policy: Policy) {
  spec inside = found.filter(is_in)
  spec outside = found.filter(region => not is_in(region))
  claim regions.total_bytes(found) == regions.total_bytes(inside) + regions.total_bytes(outside)
  claim every node: Size {
    staying_on(found, launch_policy, node)
      == staying_on(inside, launch_policy, node) + staying_on(outside, launch_policy, node)
  }
}
