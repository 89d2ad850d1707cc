with Shared = state.new()

test "a long wait stops at the end of its hour when a shutdown cancels it" {
  _ = tasks.within(0s, () => {
    _ = wait(1_440) catch _ { return }
  })

  expect shared_state.read(Shared, cooler => cooler.seconds) == 3_600
}
