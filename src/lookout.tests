import sockets
import tasks
import server/scenarios

test "a lookout that's locked out doesn't keep us, and its late answer is dropped" with scenarios {
  scenarios.run(() => 0, autostart: false, () => {
    :ok(near, far) = Sockets.pair() else panic("a test has sockets")
    unlocked = Clock.monotonic() + 1s
    _ = tasks.all(
      () => serve(Link(far.id()), () => {
        if Clock.monotonic() >= unlocked { return :nothing }
        _ = tasks.sleep(unlocked - Clock.monotonic())
        :something
      }),
      () => {
        var lookout = Lookout { link: Link(near.id()) }
        for _ in 0..3 {
          lookout.ask()
          expect lookout.answer() == :unknown and Clock.monotonic() < unlocked - 900ms
        }

        _ = tasks.sleep(2s)
        lookout.ask()
        expect lookout.answer() == :nothing
        lookout.link.close()
      },
    )
  })
}
