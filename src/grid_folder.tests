expect is_grid_name(each("grid.json", "grid.other-1.json", "grid.other-007.json"))
expect not is_grid_name(each("grid.other-.json", "grid.other-1a.json", "grid.other-1.json.2", ""))
