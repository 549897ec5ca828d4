{
  "required_kinds": ["proof", "computation"],
  "reports_to_accept": 2,
  "reports_to_revise": 1,
  "reports_to_reject": 0,
  "invitation_days": 14,
  "report_days": 120,
  "revision_days": 90,
  "reminder_days": 21,
  "reminders_to_escalate": 2
}
