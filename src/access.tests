import system { FakeEnv }

// A scene can't test this, since `start(["TOKENS="])` unsets the variable.
test "an empty TOKENS doesn't leave the server open" {
  host = each("127.0.0.1", "localhost", "0.0.0.0")
  with Env = FakeEnv { vars: Map.of_pairs([("TOKENS", ""), ("LISTEN", "{host}:8090")]) } {
    address = settings.address("LISTEN") else panic("LISTEN is set")
    expect from_settings(address) fails _
  }
}
