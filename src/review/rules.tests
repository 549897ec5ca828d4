import ./samples

const source = """
  \{"required_kinds": ["proof"], "reports_to_accept": 2, "invitation_days": 14, "report_days": 90,
   "revision_days": 60, "reminder_days": 10, "reminders_to_escalate": 2}
  """

test "a journal's rules are read from JSON" { expect Rules.read(source) == samples.rules() }

test "a rule that's misspelled, out of range or at odds with another is refused" {
  (good, bad) = each(
    (`"proof"`, `"proofs"`),
    (`"report_days": 90`, `"report_days": 0`),
    (`"reports_to_accept": 2`, `"reports_to_accept": 0`),
    (`"reports_to_accept": 2`, `"reports_to_accept": 2, "reports_to_rejcet": 1`),
    (`"reports_to_accept": 2`, `"reports_to_accept": 2, "reports_to_reject": 3`),
  )
  expect Rules.read(source.replace(good, bad)) fails json.Error { .. }
}
