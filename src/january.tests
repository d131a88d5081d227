// What the scenes about jobs share. They're set in January 2027, so a day is just its number.
import json
import server/scenarios { Reply, TestClient }
import server/test_db
import ./main { with_two_units }
import ./name { Name }
import ./sample { at }
import ./scene { add_part, add_unit, ask_for_plan, lead, moment, set_clock }

pub fn date(day: Int) -> Text { "2027-01-{day.zero_pad(2)}" }

// Noon in the workshop, on that day.
pub fn go_to(day: Int) { set_clock(moment("{date(day)}T20:00:00Z")) }

pub fn plan_for(units: [Name], by: Int = 15) -> Reply { ask_for_plan(lead(), units, date(by)) }

pub fn ask_for_job(client: TestClient, units: List<Name>, by: Int = 15) -> Reply {
  body = json.object().put("units", units).put("by", date(by)).put("bin", "bench")
  client.post("/jobs", body.finish())
}

pub fn change_date(client: TestClient, job: Int, by: Int) -> Reply {
  client.patch("/jobs/{job}", json.object().put("by", date(by)).finish())
}

// README.md's two units, and P3, which has the lid L3 and no camera. Today is 2027-01-08.
pub fn with_three_units(steps: fn()) {
  with_two_units("TIME_ZONE=America/Los_Angeles", () => {
    go_to(8)
    add_unit("P3", [])
    expect add_part("L3", "lid", at("P3", "lid")).status() == 201
    steps()
  })
}

// The same, with job 1, for P1 by the 15th.
pub fn with_the_job(steps: fn()) {
  with_three_units(() => {
    expect ask_for_job(lead(), ["P1"]).int_at("id") == 1
    steps()
  })
}

pub fn the_job() -> Reply { lead().get("/jobs/1") }

// The numbers of job 1's steps that are done.
pub fn steps_done() -> List<Int> {
  job = the_job()
  numbers = List.filled_by(job.int_at("steps.size"), i => i + 1)
  numbers.filter(number => job.json_at("steps.{number - 1}.is_done") == "true")
}

pub const none_for_p3: Str = `[{"reason":"no_part","unit":"P3","slot":"camera"}]`

// The loose ends of a job that has left off P2's lid.
pub const lid_to_put_back: Str = `[{"part":"L2","from":{"type":"bin","bin":"bench"},"to":{"type":"unit","unit":"P2","slot":"lid"}}]`

// All that's stored of parts and jobs, apart from the jobs' dates.
fn all_but_dates() -> List<List<Text?>> {
  test_db.rows("""
    select part::text from part union all select history::text from history
    union all select job_step::text from job_step union all select job_hole::text from job_hole
    union all select (to_jsonb(job) - 'last_day')::text from job order by 1
    """)
}

// Returns the job's new state. Only its date may change.
pub fn state_when_moved(job: Int, by: Int) -> Text {
  before = all_but_dates()
  reply = change_date(lead(), job, by)
  expect reply.status() == 200 and reply.text_at("by") == date(by)
  expect reply.body == lead().get("/jobs/{job}").body and all_but_dates() == before
  reply.text_at("state")
}

// Nothing may change.
pub fn refusal_when_moved(job: Int, by: Int) -> Reply {
  (before, listed) = (all_but_dates(), lead().get("/jobs").body)
  reply = change_date(lead(), job, by)
  expect reply.status() == 409
  expect all_but_dates() == before and lead().get("/jobs").body == listed
  reply
}
