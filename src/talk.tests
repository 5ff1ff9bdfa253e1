test "a public address gets 30 calls at a time, and a private one any number" {
  (stranger, gateway) = (addr.Addr.v4(0x0808_0808), addr.Addr.v4(0x0a00_0001))
  for _ in 0..30 { expect may_call(stranger, 1) and may_call(gateway, 2) }
  expect not may_call(stranger, 1) and may_call(gateway, 2)
  expect may_call(addr.Addr.v4(0x0101_0101), 3)
}
