// Runs the real main on a simulated machine, whose disk starts empty.
import server/scenarios { read_file }
import ./main

pub fn with_tool(scene: fn()) { scenarios.run(main.main, autostart: false, scene) }

pub fn saved(path: Str) -> Text { read_file(path) else panic("{path} wasn't saved") }
