test "the limit with a border is exactly the one without" {
  expect can_be_held(16_777_214, 16_777_214) and not can_be_held(16_777_215, 16_777_215)
  expect can_hold_border(32, 32, Border { kind: 0, depth: 8_388_591 })
  expect not can_hold_border(33, 33, Border { kind: 0, depth: 8_388_591 })
}
