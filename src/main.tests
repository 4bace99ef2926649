// These tests run the real main on a simulated network and clock.
import server/scenarios { checkpoint, send_sigterm, udp_connect_to, write_bytes }

with scenarios

fn with_server(scenario: fn()) {
  scenarios.run(main, settings: ["--listen", "127.0.0.1:8090"], scenario)
}

// Sends one datagram, and returns the reply, which is empty if none comes.
fn send(datagram: Str, client: Str = "client") -> Text {
  udp_connect_to(client, 8090)
  write_bytes(client, datagram, 100ms).bytes().utf8_lossy()
}

test "two ranges are put in order only if they don't overlap" {
  with_server(() => {
    expect send("a order 10 19 20 30") == "a before\n"
    expect send("b order 20 30 10 19") == "b after\n"
    expect send("c order 10 20 20 30") == "c overlap\n"
    expect send("d order 20 10 20 30") == "d invalid\n"
  })
}

test "a datagram that isn't a request gets no reply" {
  with_server(() => {
    expect send("a invalid") == ""
    expect send("b order 1 2 3 4".pad_end(1201)) == ""
    expect send("c order 1 2 3 4".pad_end(1200)) == "c before\n"
  })
}

test "SIGTERM stops the server at once" {
  with_server(() => {
    since = checkpoint()
    send_sigterm()
    expect since.exit_codes() == [0] and checkpoint().at - since.at < 1000
  })
}
