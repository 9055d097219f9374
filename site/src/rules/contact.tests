fn walk_past(x: F64, y: F64) -> F64? {
  walk_until_contact(Vector {}, Vector { x: 300.0 }, Vector { x, y })
}

expect walk_past(100.0, 0.0) == 60.0
expect walk_past(100.0, -24.0) == 68.0
expect walk_past(100.0, 40.0) is none
expect walk_past(-20.0, 0.0) is none
