// These tests run the real main on a simulated network and clock.
import server/scenarios { checkpoint, send_sigterm, wait, write_bytes }

fn with_server(scenario: fn()) {
  scenarios.run(main, settings: ["--listen", "127.0.0.1:8090"], scenario)
}

// Sends text on the named connection, which stays open, and returns what arrives within a second.
fn send(connection: Str, text: Str) -> Text {
  write_bytes(connection, text, 1s).bytes().utf8_lossy()
}

test "each tablet dips its own brush" with scenarios {
  with_server(() => {
    expect send("a", "dip 200\ndip 300\r\n") == "ink 200 0 200\nink 500 0 500\n"
    expect send("b", "dip\n") == "ink 1000000 0 1000000\n"
    expect send("a", "dip 0\n") == "ink 500 0 500\n"
  })
}

test "a line that isn't a command closes the connection" with scenarios {
  line: Text = each("", "erase", "dip 1 2", "dip " + "0".repeat(300))
  with_server(() => {
    reply = write_bytes("a", "{line}\ndip\n", 1s)
    expect reply.bytes() == "error bad_line\n"
    expect reply.is_closed()
  })
}

test "a brush keeps its ink between visitors" with scenarios {
  with_server(() => {
    expect send("a", "dip 7\n") == "ink 7 0 7\n"
    wait(29m)
    expect send("a", "dip 1\n") == "ink 8 0 8\n"
  })
}

test "a shutdown doesn't wait for an idle tablet" with scenarios {
  with_server(() => {
    expect send("a", "dip 1\n") == "ink 1 0 1\n"
    since = checkpoint()
    send_sigterm()
    expect since.exit_codes() == [0]
    elapsed_ms = checkpoint().at - since.at
    expect elapsed_ms < 1000
  })
}
