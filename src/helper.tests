import sim
import server/scenarios

with scenarios

fn with_sockets(check: fn(net.Conn, net.Conn)) {
  scenarios.run(() => 0, autostart: false, () => {
    :ok(near, far) = Sockets.pair() else panic("a test has sockets")
    check(near, far)
  })
}

test "messages arrive whole and in order, however they're cut up" (sent: List<Text>, step: u8) {
  with_sockets((near, far) => {
    var link = Link(near.id()), received = List<Text>()
    lines = sent.map(message => json.encode(message) + "\n").join("")
    for piece in lines.bytes.chunks(Int(step) + 1) {
      _ = Net.write(far, piece)
      _ = wait_for_any([:readable(link.id())], 1s)
      received.append(link.receive<Text>())
    }

    expect received == sent and link.is_open
  })
}

test "a last message outlasts its sender, and a panic's text isn't taken for one" {
  with_sockets((near, far) => {
    var link = Link(near.id()), other = Link(far.id())
    _ = Net.write(far, "panic: out of luck\n")
    other.send<Int>(7)
    other.close()
    _ = tasks.sleep(1s)
    expect link.receive<Int>() == [7] and not link.is_open
  })
}

test "a wait for an answer ends at the answer, or else after a short time" {
  sim.set_max_delay(0ms)
  with_sockets((near, far) => {
    var link = Link(near.id())
    other = Link(far.id())
    started = Clock.monotonic()
    for number in [1, 2] { other.send<Int>(number) }
    expect link.receive_until<Int>(number => number == 2) == [1, 2]
    expect Clock.monotonic() - started < time_to_answer

    other.send<Int>(3)
    expect link.receive_until<Int>(number => number == 2) == [3]
    expect time_to_answer <= Clock.monotonic() - started < 2 * time_to_answer
  })
}
