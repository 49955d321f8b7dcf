// Scenes of the service as a whole. The rest are in scenes/, by topic.
import server/scenarios
import ./samples { at }
import ./scenes/steps { at_two, get, pin, start_at }

with scenarios

test "times of day are read in TIME_ZONE" {
  scenarios.run(main, settings: ["TIME_ZONE=Asia/Tokyo"], () => {
    start_at("backup", [at("2027-02-27 17:00"), at("2027-02-28 17:00")])
    _ = pin("backup", at_two)
    expect get("/jobs/backup").json_at("slots") == `{"past":2,"filled":2,"missed":0}`
  })
}
