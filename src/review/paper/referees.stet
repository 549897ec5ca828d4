// Who is refereeing a paper: inviting someone, their answer, and letting them go.
part of paper

pub type Role =
  | invited(Deadline)
  | reviewing(Deadline)
  | reported  // They have a report on the current version, and owe nothing.
  | left      // They declined, or were released.

fn Paper.is_serving(self, referee: Name) -> Bool {
  @referees.get(referee) is some(role) and role is not :left
}

fn Paper.has_left(self, referee: Name) -> Bool { @referees.get(referee) is some(:left) }

spec fn are_independent(authors: [Name], referees: Map<Name, Role>) -> Bool {
  opaque

  every name, _ in referees {
    (every author in authors { not is_same_person(person_key(author), person_key(name)) })
      and every other, _ in referees {
        other == name or not is_same_person(person_key(other), person_key(name))
      }
  }
}

// There's a key for each referee, and it's the one for their name.
spec fn are_keys_of(referees: Map<Name, Role>, keys: Map<Name, PersonKey>) -> Bool {
  opaque

  (every name, _ in referees { keys.has(name) })
    and every name, key in keys { referees.has(name) and key == person_key(name) }
}

// ---- Joining and leaving

// A referee who has reported or left can be invited again.
fn Paper.invite(edit self, date: Date, referee: Name) {
  // These claims are steps in `record`'s proof, and repeat some of its own. They say what an
  // invitation leaves alone, which that proof is slow to work out from the body.
  claim if fails { identical(self, old self) }
  claim every name: Name {
    @referees.has(name) == ((old @referees).has(name) or (succeeds and name == referee))
  }

  claim every name: Name {
    name == referee or @referees.get(name) == (old @referees).get(name)
  }

  claim if (old @referees).get(referee) is some(:invited(_) | :reviewing(_)) { fails }

  key = person_key(referee)
  if @authors.any(author => is_same_person(person_key(author), key)) {
    fail Refusal.is_author(referee)
  }

  // One person under two spellings would count as two referees.
  for known, known_key in @referee_keys {
    if known != referee and is_same_person(known_key, key) { fail Refusal.respelled(known) }
  }

  if @referees.get(referee) is some(:invited(_) | :reviewing(_)) {
    fail Refusal.already_asked(referee)
  }

  // The authors can still read the note, and would notice if the name went missing from it.
  if @note is some(note) and has_name(note_key(note.text), referee) {
    fail Refusal.named_in_note(referee)
  }

  @referees[referee] = :invited(deadline_after(date, @rules.invitation_days))
  @referee_keys[referee] = key
}

fn Paper.agree(edit self, date: Date, referee: Name) {
  role = @referees.get(referee) else fail Refusal.no_invitation(referee)
  if role is :invited(deadline) {
    @referees[referee] = :reviewing(once_agreed(deadline, date, @rules.report_days))
  }
}

fn Paper.release(edit self, referee: Name) {
  if not @is_serving(referee) { fail Refusal.not_referee(referee) }
  @referees[referee] = :left
}

// ---- What `record` claims of referees

// Only an invitation makes someone a referee, and nobody is ever forgotten.
spec fn adds_only_invited(before: Paper, after: Paper, event: Event, is_taken: Bool) -> Bool {
  every name: Name {
    after.referees.has(name)
      == (before.referees.has(name) or (is_taken and event is :invite(who) and who.referee == name))
  }
}

// A referee who has left stays out until they're invited again.
spec fn keeps_leavers_out(before: Paper, after: Paper, event: Event) -> Bool {
  every name: Name {
    if before.has_left(name) and not (event is :invite(who) and who.referee == name) {
      after.has_left(name)
    }
  }
}
