// The tests in scenes/ run the real server on a simulated network, disk and clock, and there's a
// file for each subject. They start it from here, since only this file can name `main`.
import server/scenarios

// Each scene starts on 2027-03-01, with Boss as the only member, who is an admin.
pub fn with_server(scene: fn()) {
  scenarios.run(main, settings: ["ADMIN_NAME=boss", "ADMIN_PASSWORD=boss password"], scene)
}
