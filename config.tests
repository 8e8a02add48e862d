expect validate(Settings {}) == Settings {}

test "each bad setting is refused by name" {
  expect validate(Settings { interval: each(0s, -1ms) }) fails :interval
  expect validate(Settings { min_delay: -1us }) fails :bounds
  expect validate(Settings { min_delay: each(481ms, 500ms, 1s) }) fails :bounds
  expect validate(Settings { initial_lateness: -1us }) fails :initial_lateness
  expect validate(Settings { target_loss: each(-0.1, 1.0, 0.0 / 0.0) }) fails :target_loss
  expect validate(Settings { resolution: each(0s, 4us) }) fails :resolution
  expect validate(Settings { memory: each(0, 1, 100_001) }) fails :memory
  expect validate(Settings { spike_threshold: -1us }) fails :spike
  expect validate(Settings { spike_onset: -1us }) fails :spike
  expect validate(Settings { spike_length: -1us }) fails :spike
  expect validate(Settings { spike_spacing: each(-1us, 20ms) }) fails :spike_spacing
  expect validate(Settings { patience: -1us }) fails :patience
  expect validate(Settings { correction_spacing: -1us }) fails :correction_spacing
  expect validate(Settings { capacity: 0 }) fails :capacity
}

test "settings at their limits are accepted" {
  settings = Settings {
    min_delay: 480ms,
    initial_lateness: 0s,
    target_loss: 0.0,
    resolution: 5us,
    memory: each(2, 100_000),
    capacity: 1,
  }

  expect validate(settings) == settings
}

expect "{InvalidSettings.capacity}" == "capacity must be at least 1"
