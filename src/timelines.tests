// A plan in one line, for the tests of when things are done.
import ./cookware
import ./expansion
import ./samples { for_two }
import ./schedule

// Writes each step as the minute that it starts in, and what's done.
pub fn timeline(body: Str, kitchen_file: Str = cookware.home_kitchen) -> Text {
  kitchen = cookware.parse(kitchen_file)
  work = expansion.expand(for_two(body), kitchen, 2)
  schedule.plan(work, kitchen)
    .map(step => {
      what = match step.action {
        :cook(job, _) => "{work.jobs[job].instruction.verb.name}"
        :heat_oven(celsius) => "oven {celsius}"
        :turn_oven_off => "oven off"
        :end_wait(job, _) => "end {work.jobs[job].instruction.verb.name}"
      }

      "{step.start / 60} {what}"
    })
    .join(", ")
}
