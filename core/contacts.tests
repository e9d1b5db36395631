import ../tests/small { small_design }

test "a contact is noisy for its bounce time after each change, and steady otherwise" {
  var contacts = Contacts.new(small_design(), 6), rng = random.new(1), closed = [0; 40]
  for _ in 0..50 {
    contacts.close_for(3, 20)
    for ms in 0..40 {
      contacts.step(edit rng)
      expect contacts.rows[0] & ~u64(8) == 1 << 63  // The ramp is an open optical switch.
      closed[ms] += Int(contacts.rows[0] & 8 != 0)
    }
  }

  expect closed[..6].all(count => 0 < count < 50) and closed[6..20].all(count => count == 50)
  expect closed[20..26].all(count => 0 < count < 50) and closed[26..].all(count => count == 0)
}
