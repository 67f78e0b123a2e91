// The world that every connection shares, and the real clock that it follows. The world is private,
// so no request can reach it before it has caught up with that clock.
import shared_state { SharedState, Visitor }
import tasks
import ./commands
import ./protocol { Request }
import ./world { World }

pub shared port Shared = SharedState<Live>

pub type Live {
  world: World,
  next_second: MonotonicTime,  // When the world's next second is due to pass.
}

pub fn start(take world: World, has_manual_clock: Bool) -> SharedState<Live> {
  next_second = if has_manual_clock {
    MonotonicTime.distant_future()
  } else {
    Clock.monotonic() + 1s
  }

  shared_state.new(Live { world, next_second }, Live.visit_tables)
}

fn Live.visit_tables(edit self, edit visitor: Visitor) { @world.visit_tables(edit visitor) }

fn Live.catch_up(edit self, now: MonotonicTime) {
  while @next_second <= now {
    @world.advance(1)
    @next_second += 1s
  }
}

// Carries out a request as one change, and returns the reply.
pub fn answer(request: Request) -> Text {
  shared_state.change(Shared, (state, _) => {
    state.catch_up(Clock.monotonic())
    commands.run(edit state.world, request)
  })
}

// Keeps up while nobody calls, so that the next request has little to catch up on.
pub fn follow_clock() {
  while tasks.sleep(1s) is :woke {
    // A shortage of memory would otherwise end the server. The runtime logs why it was stopped,
    // and the next change catches up.
    tasks.isolated(() => {
      shared_state.change(Shared, (state, _) => state.catch_up(Clock.monotonic()))
    }) catch tasks.StopReport(_) {}
  }
}
