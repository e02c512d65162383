// Reads a plan or its digging list back, in forms that are short to compare.
import ./digging_list
import ./fixtures { job_with_top, surveyed }
import ./job { Job, Rules }
import ./measures { Depth, Diameter, Feet }
import ./plan { Plan }
import ./shots { Shot }

pub fn list_for(take job: Job) -> Text { digging_list.text(Plan.new(job)) }

// The outlet is so low that no lowering misses it.
pub fn list_for_top(take shots: List<Shot>, max_depth: Depth? = none) -> Text {
  list_for(Job { ..surveyed(job_with_top(lowest: -20), shots), rules: Rules { max_depth } })
}

// The rest of the section that has this title, with single spaces between words.
pub fn lines_under(list: Str, title: Str) -> List<Text> {
  found =
    list.split_text("\n\n").first_where(each => each.starts_with(title)) else panic("no {title}")
  found.lines()[1..].map(line => line.words().list().join(" "))
}

// The lines of the cut sheet of the pipe from this junction.
pub fn sheet_of(plan: Plan, name: Str) -> List<Text> {
  list = digging_list.text(plan)
  (_, some(rest)) = list.cut_text(" up to {name}, in feet\n") else return []
  rest.cut_text("\n\n").0.lines()[1..].map(line => line.words().list().join(" "))
}

// The size of an approved pipe, and its bottom at its upper end and its lower.
pub fn laid_in(plan: Plan, name: Str) -> (Diameter, Feet, Feet)? {
  laid = try plan.approved(try plan.job.field.find(name))
  (laid.diameter, laid.upper, laid.lower)
}
