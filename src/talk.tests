fn peer(network: u32, is_public: Bool) -> net.PeerKey {
  net.PeerKey { network, subnet: network, is_public }
}

test "a public address gets 30 calls at a time, and a private one any number" {
  (stranger, gateway) = (peer(1, is_public: true), peer(2, is_public: false))
  for _ in 0..30 { expect may_call(stranger) and may_call(gateway) }
  expect not may_call(stranger) and may_call(gateway)
  expect may_call(peer(3, is_public: true))
}
