part of regions

// Adding up node by node gives the same total as region by region.
proof fn nodes_add_up(regions: [Region], node_count: Size) {
  require every region in regions { region.pages.size == node_count }
  claim range_list(0, node_count).sum(node => total_on(regions, node)) == total_bytes(regions)

  spec nodes = range_list(0, node_count)
  prove every region in regions {
    region.pages.sum() * region.page_size
      == nodes.sum(node => (region.pages.get(node) else 0) * region.page_size)
  } by {
    sum_scaled(
      nodes,
      region.page_size,
      node => region.pages.get(node) else 0,
      node => (region.pages.get(node) else 0) * region.page_size,
    )
  }

  sum_by_rows_or_columns(
    regions,
    nodes,
    (region, node) => (region.pages.get(node) else 0) * region.page_size,
    region => region.pages.sum() * region.page_size,
    node => total_on(regions, node),
  )
}
