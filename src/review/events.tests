fn words(refusal: Refusal) -> Text { "{refusal}" }

// The editor mends the history by these.
test words {
  :not_submitted             => "the paper hasn't been submitted"
  :already_submitted         => "the paper was already submitted"
  :out_of_order              => "the date is before the paper's latest event"
  :closed                    => "the paper's review has ended"
  :past_calendar             => "the deadline would be after the year 9999"
  :repeated_section("lemma") => "two sections are named lemma"
  :uses_itself("lemma")      => "section lemma uses itself"
  :missing_changed           => "the revision needs `changed`, since this paper has `uses` or `changed`"
  :repeated_revision         => "the paper's previous revision has the same date, sections and `changed`"
  :is_author("Zoë")          => "Zoë is an author of the paper"
  :respelled("Ann")          => "this referee's name was first spelled Ann"
  :named_in_note("Ann")      => "the note to the authors names Ann, and may not name a referee"
  :already_asked("Ann")      => "Ann already owes an answer or a report"
  :no_invitation("Ann")      => "Ann has no invitation to answer"
  :not_referee("Ann")        => "Ann isn't refereeing the paper"
  :no_version(3)             => "the paper has no version 3"
  :no_section("lemma", 2)    => "version 2 has no section named lemma"
  :no_report("Ann", 2)       => "Ann has no report on version 2"
  :not_later                 => "a report can only be renewed for a later version"
  :repeated_objection("gap") => "there's already an objection gap"
  :no_objection("gap")       => "the paper has no objection gap"
  :already_resolved("gap")   => "objection gap is already resolved"
  :before_objection("gap")   => "objection gap is about a later version"
  :not_objector("Ann")       => "Ann raised this objection and is still a referee, so it's theirs to resolve"
  :nothing_owed(:authors)    => "nothing is due from the authors"
  :not_extension             => "an extension has to end after the deadline, and not in the past"
}

test "a refused decision gives all of its reasons" {
  expect words(:blocked([:awaiting_revision, :major_objection("gap")]))
    == "that decision isn't open: a revision has been requested; major objection gap is unresolved"
}
