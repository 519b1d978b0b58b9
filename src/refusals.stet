// The database's constraints refuse most bad writes. This says why, in a caller's words.
import error
import server/http

pub fn respond(request: http.Request, failure: error.Error) -> http.Response {
  explained = match failure.cause {
    :duplicate(constraint) | :foreign_key(constraint) => explain(constraint)
    :rejected => explain("{failure.log_tag()}")  // The tag is the name of one of the db_rules.
    else => none
  }

  http.json_errors(request, explained else failure)
}

fn explain(constraint: Str) -> error.Error? {
  match constraint {
    "semester_pkey" => error.conflict("A semester has that id already.", code: "id_taken")
    "semesters_apart" =>
      error.conflict("Another semester has some of those nights.", code: "overlap")
    "closed_in_order" => error.conflict("A later semester is closed.", code: "semester_closed")
    "semester_of_closing" =>
      error.conflict("The semester has been closed, and its record is kept.", code: "in_use")
    "known_partner" =>
      error.conflict("A share is for a partner that doesn't exist.", code: "unknown_partner")
    "program_pkey" => error.conflict("A program has that id already.", code: "id_taken")
    "semester_of_program" => error.conflict("The semester still has programs.", code: "in_use")
    "partner_has_share" =>
      error.conflict("A partner has no share of the semester.", code: "unknown_partner")
    "known_account" => error.conflict("An astronomer has no account.", code: "unknown_account")
    "nights_apart" => error.conflict("Two nights would have a minute in common.", code: "overlap")
    "moved_night_keeps_entries" | "deleted_night_keeps_entries" => error.conflict(
      "A log entry would be left in no night. Correct or delete it first.",
      code: "entry_stranded",
    )
    "work_apart" => error.conflict("Other work is logged for some of that time.", code: "overlap")
    "interruptions_in_order" =>
      error.conflict("Another interruption starts in that minute.", code: "overlap")
    "known_program" => error.conflict("A program doesn't exist.", code: "unknown_program")
    "program_in_semester" => error.conflict(
      "A program can't be charged for another semester's night.",
      code: "wrong_semester",
    )
    else => none
  }
}
