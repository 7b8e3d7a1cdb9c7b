// How connections begin and end, and how their lines are read. The other rules are in rules/.
import server/scenarios { checkpoint, close, send_sigterm, wait, write_bytes }
import ./helpers/tablets { send, stroke_end, stroke_start }

// Runs the real main on a simulated network and clock.
pub fn with_server(scenario: fn()) {
  scenarios.run(main, settings: ["--listen", "127.0.0.1:8090"], scenario)
}

test "each tablet dips its own brush" with scenarios {
  with_server(() => {
    expect send("a", "dip 200\ndip 300\r\n") == "ink 200 0 200\nink 500 0 500\n"
    expect send("b", "dip\n") == "ink 1000000 0 1000000\n"
    expect send("a", "dip 0\n") == "ink 500 0 500\n"
  })
}

test "a tablet that reconnects gets a dry, lifted brush" with scenarios {
  with_server(() => {
    _ = send("a", stroke_start)
    close("a")
    expect send("a", stroke_end) == "ink 0 0 0\nink 0 0 0\n"
  })
}

test "a bad number is refused without spoiling the stroke" with scenarios {
  with_server(() => {
    so_far = send("a", stroke_start)
    expect send("a", "move 99 99 1.2 30\n") == "error bad_pressure\n"
    expect send("a", "move 99 99 1 19\n") == "error time_went_back\n"
    expect send("a", "dip -1\n") == "error bad_units\n"
    expect so_far + send("a", stroke_end) == send("b", stroke_start + stroke_end)
  })
}

test "the leftmost bad word is named" with scenarios {
  with_server(() => {
    expect send("a", "move x 0 2 -1\n") == "error bad_position\n"
    expect send("a", "move 0 0 2 -1\n") == "error bad_pressure\n"
    expect send("a", "move 0 0 1 -1\n") == "error bad_time\n"
  })
}

test "a line that isn't a command closes the connection" with scenarios {
  line: Text = each("", "erase", "dip 1 2", "dip " + "0".repeat(300))
  with_server(() => {
    reply = write_bytes("a", "{line}\ndip\n", 1s)
    expect reply.bytes() == "error bad_line\n"
    expect reply.is_closed()
  })
}

test "a line may have 256 bytes besides its ending, and no more" with scenarios {
  ending = each("\n", "\r\n")
  with_server(() => {
    expect send("a", "dip 7".pad_end(256) + ending) == "ink 7 0 7\n"
    reply = write_bytes("a", "dip 7".pad_end(257) + ending, 1s)
    expect reply.bytes() == "error bad_line\n" and reply.is_closed()
  })
}

test "a last line with no ending is ignored" with scenarios {
  sheet = "sheet 1 40\nink 1002600 2600 1000000\n"
  with_server(() => {
    _ = send("a", "new k\ndip\ndown 0 0 0.5 0\nbrush small\n")
    _ = send("b", "resume 1 k\nbrush large\ndip\n")
    expect send("c", "resume 1 k\nbrush small") == sheet
    close("c")
    wait(5s)
    expect send("d", "show 1 40\n") == sheet
  })
}

test "a browser's connection is closed with no reply" with scenarios {
  with_server(() => {
    reply = write_bytes("browser", "GET / HTTP/1.1\r\n\r\n", 1s)
    expect reply.is_closed() and reply.bytes().is_empty()
  })
}

test "a brush keeps its ink between visitors, for 30 minutes of silence" with scenarios {
  with_server(() => {
    expect send("a", "dip 7\n") == "ink 7 0 7\n"
    wait(29m + 55s)
    expect send("a", "dip 1\n") == "ink 8 0 8\n"

    // Each line starts the 30 minutes again.
    wait(29m + 55s)
    expect not write_bytes("a", "", 1s).is_closed()
    wait(10s)
    goodbye = write_bytes("a", "", 1s)
    expect goodbye.is_closed() and goodbye.bytes().is_empty()
  })
}

// The real server has as many places as fit in memory, which has no limit in a simulation.
fn serve_two_tablets() -> u8 {
  has_listened = listener.serve(
    "127.0.0.1",
    scenarios.port,
    listener.Options { ..talk.options, max_connections: 2 },
    _ => {},
    connection => talk.handle_connection(edit connection),
    talk.send_goodbye,
  )
  if has_listened { 0 } else { 1 }
}

test "a full server turns a newcomer away, and not a tablet that's in use" with scenarios {
  scenarios.run(serve_two_tablets, () => {
    whole = send("a", stroke_start + stroke_end)
    so_far = send("b", stroke_start)
    wait(1m)
    refusal = write_bytes("newcomer", "dip 3\n", 10s)
    expect refusal.bytes() == "error server_full\n" and refusal.is_closed()
    expect so_far + send("b", stroke_end) == whole

    close("a")
    wait(5s)
    expect send("latecomer", "dip 3\n") == "ink 3 0 3\n"
  })
}

test "a shutdown doesn't wait for an idle tablet" with scenarios {
  with_server(() => {
    expect send("a", "dip 1\n") == "ink 1 0 1\n"
    since = checkpoint()
    send_sigterm()
    expect since.exit_codes() == [0]
    elapsed_ms = checkpoint().at - since.at
    expect elapsed_ms < 1000
  })
}
