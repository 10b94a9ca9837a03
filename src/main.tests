// Starts the real main on a simulated network and clock. The scenes that use it are in scenes/.
import server/scenarios

pub fn with_server(scenario: fn()) {
  scenarios.run(main, settings: ["--listen", "127.0.0.1:8090"], scenario)
}

pub fn with_little_memory(megabytes: Int = 16, scenario: fn()) {
  scenarios.run(
    main,
    settings: ["--listen", "127.0.0.1:8090", "--memory-mb", "{megabytes}"],
    scenario,
  )
}
