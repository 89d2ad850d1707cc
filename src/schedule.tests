const hour = 3_600

fn scheduled(minutes: Int) -> Defrost {
  Defrost { trigger: :schedule, seconds: minutes * 60, ending: :temperature }
}

expect next_interval(6 * hour, scheduled(5)) == 9 * hour
expect next_interval(6 * hour, scheduled(15)) == 6 * hour
expect next_interval(7 * hour, scheduled(27)) == 5 * hour
expect next_interval(15 * hour, scheduled(3)) == 16 * hour
expect next_interval(2 * hour, scheduled(29)) == 2 * hour
expect next_interval(16 * hour, Defrost { ..scheduled(30), ending: :time_limit }) == 2 * hour
expect next_interval(6 * hour, Defrost { ..scheduled(5), trigger: :mechanic }) == 6 * hour
expect next_interval(7 * hour, Defrost { ..scheduled(27), trigger: :mechanic }) == 5 * hour
