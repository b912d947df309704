// Only this file can name `main`, so it starts the relay for the tests in scenes/.
import server/scenarios

pub fn run_scene(tokens_setting: Str, files: [(Str, [u8])], scenario: fn()) {
  scenarios.run(
    main,
    settings: [tokens_setting, "--listen", "127.0.0.1:8090", "--sites", "sites.json"],
    files: files,
    scenario,
  )
}
