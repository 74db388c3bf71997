// Why the ledger turns down a well-formed request.
import error
import json { Json }
import server/http

pub type Refusal =
  | unknown_strain
  | unknown_container
  | label_taken
  | generation_limit
  | quarantined
  | mixed_strains
  | too_many_ancestors
  | unknown_report
  | too_many_reports
  | already_cleared
  | not_own_report
  | same_container
  | lifts_quarantine

// The case's name is the code that the client gets, but someone else's report is just `forbidden`,
// as a manager's route is.
pub fn Refusal.to_error(self) -> error.Error {
  match self {
    :unknown_strain => error.new(404, "no manager has set a limit for that strain", code: "{self}")
    :unknown_container => error.new(404, "no container has that label", code: "{self}")
    :label_taken => error.conflict("another container already has that label", code: "{self}")
    :generation_limit =>
      error.conflict("that would pass the strain's generation limit", code: "{self}")
    :quarantined => error.conflict("the source is in quarantine", code: "{self}")
    :mixed_strains => error.conflict("the sources aren't all of one strain", code: "{self}")
    :too_many_ancestors => error.conflict("that would pass the limit on ancestors", code: "{self}")
    :unknown_report => error.new(404, "no report has that id", code: "{self}")
    :too_many_reports => error.conflict("that container has too many open reports", code: "{self}")
    :already_cleared => error.conflict("that report has already been cleared", code: "{self}")
    :not_own_report => error.forbidden("only a manager can move someone else's report")
    :same_container => error.conflict("the report is already on that container", code: "{self}")
    :lifts_quarantine =>
      error.forbidden("that would lift a quarantine, which only a manager can do", code: "{self}")
  }
}

// A batch's refusal, with all of the sources or labels that it applies to, in the order sent.
pub data BatchRefusal { reason: Refusal, at_fault: List<Text> }

data BatchRefusalView is Json { error: Text, message: Text, at_fault: List<Text> }

// It's the reply that any other refusal gets, with one more field.
pub fn BatchRefusal.respond(self) -> http.Response {
  failure = @reason.to_error()
  view = BatchRefusalView {
    error: failure.code,
    message: failure.public_message(),
    at_fault: @at_fault,
  }

  http.json(failure.status, json.encode(view))
}
