// Names each rule that the store enforces. rules.stet defines them, under the same headings and in
// the same order. A change that breaks several is logged as breaking the first.
part of state

pub State is saved_state.Stored {
  keeps_members = true
  keeps_jobs = true
  staff_role = Role.admin.rank()  // The lowest rank for an export that takes `Staff`.

  // This runs after every change, whichever mutation, job or sign-up made it. Each `keeps_rule` is
  // also proved for all of them, including any that's added later.
  fn rules(before: State, after: State, edit tx: saved_state.Tx) {
    // A new table won't compile until it's listed here.
    State {
      accounts: _,
      checks: _,
      positions: _,
      requests: _,
      suggestions: _,
      ticks: _,
      names_wanted: _,
      last_news: _,
      sendings: _,
      references: _,
      declines: _,
    } = after

    // ## People

    kept_details = tx.keeps_rule(
      "only an admin can set someone else's details",
      rules.only_own_details(before, after, tx),
    )
    proved require kept_details

    kept_emails =
      tx.keeps_rule("nobody takes over another address", rules.emails_are_fixed(before, after))
    proved require kept_emails

    kept_strangers_out = tx.keeps_rule(
      "nobody gets an account without being asked or invited",
      rules.joined_when_asked(before, after, tx),
    )
    proved require kept_strangers_out

    // This one isn't proved, since it rests on how the library names a new member.
    tx.guard_rule(
      "an account has the address that it signs in with",
      rules.emails_are_sign_in_names(before, after, tx),
    )

    // ## Checks

    kept_opener = tx.keeps_rule(
      "only a recruiter opens a check, and in their own name",
      rules.opened_by_recruiter(before, after, tx),
    )
    proved require kept_opener

    kept_parties = tx.keeps_rule(
      "a check's recruiter and candidate never change",
      rules.parties_are_fixed(before, after),
    )
    proved require kept_parties

    kept_apart =
      tx.keeps_rule("nobody checks themselves", rules.nobody_checks_themselves(before, after))
    proved require kept_apart

    kept_control =
      tx.keeps_rule("only its recruiter runs a check", rules.run_by_recruiter(before, after, tx))
    proved require kept_control

    kept_closed = tx.keeps_rule(
      "a closed check is fixed, and only a closed one is deleted",
      rules.closed_checks_are_fixed(before, after),
    )
    proved require kept_closed

    kept_sender = tx.keeps_rule(
      "only the candidate sends their history",
      rules.sent_by_candidate(before, after, tx),
    )
    proved require kept_sender

    // ## Positions

    kept_history = tx.keeps_rule(
      "only the candidate writes their history, until they send it",
      rules.written_by_candidate(before, after, tx),
    )
    proved require kept_history

    kept_past = tx.keeps_rule(
      "no position reaches into the future",
      rules.positions_are_past(before, after, tx),
    )
    proved require kept_past

    kept_positions = tx.keeps_rule(
      "a position that a referee was asked about stays",
      rules.asked_positions_stay(before, after),
    )
    proved require kept_positions

    // ## Sendings

    kept_sent = tx.keeps_rule(
      "a sent history is kept before it can change",
      rules.sent_histories_are_kept(before, after),
    )
    proved require kept_sent

    kept_sendings = tx.keeps_rule(
      "nobody makes up, edits or drops a sending",
      rules.sendings_are_fixed(before, after),
    )
    proved require kept_sendings

    // ## Suggestions

    kept_suggesting = tx.keeps_rule(
      "only the candidate suggests people",
      rules.suggested_by_candidate(before, after, tx),
    )
    proved require kept_suggesting

    kept_others = tx.keeps_rule(
      "neither the candidate nor the recruiter is suggested",
      rules.suggestions_are_outsiders(before, after),
    )
    proved require kept_others

    kept_suggestions = tx.keeps_rule(
      "a suggestion is never edited, and stays while it has a request",
      rules.asked_suggestions_stay(before, after),
    )
    proved require kept_suggestions

    kept_names = tx.keeps_rule(
      "only the recruiter asks for names, once in 24 hours, and only the candidate answers",
      rules.names_are_asked_and_answered(before, after, tx),
    )
    proved require kept_names

    kept_news =
      tx.keeps_rule("only the candidate has news", rules.news_is_from_candidate(before, after, tx))
    proved require kept_news

    // ## Holds

    kept_ticks = tx.keeps_rule(
      "only the candidate ticks or unticks a position",
      rules.ticked_by_candidate(before, after, tx),
    )
    proved require kept_ticks

    kept_holds = tx.keeps_rule(
      "no request or reminder is made against a hold",
      rules.holds_are_respected(before, after),
    )
    proved require kept_holds

    // ## Referees

    kept_asking =
      tx.keeps_rule("only the recruiter asks referees", rules.asked_by_recruiter(before, after, tx))
    proved require kept_asking

    kept_outsiders = tx.keeps_rule(
      "neither the candidate nor the recruiter is a referee",
      rules.referees_are_outsiders(before, after),
    )
    proved require kept_outsiders

    kept_requests = tx.keeps_rule(
      "a request is never moved to another referee or position",
      rules.requests_are_fixed(before, after),
    )
    proved require kept_requests

    kept_picks = tx.keeps_rule(
      "nobody is newly marked independent in a check that marks them as suggested",
      rules.picks_are_not_independent(before, after),
    )
    proved require kept_picks

    kept_marks = tx.keeps_rule(
      "a request is marked truly as it's made, and the mark never changes",
      rules.marks_are_true(before, after),
    )
    proved require kept_marks

    kept_reminders = tx.keeps_rule(
      "only the candidate sends their reminder, once in 72 hours",
      rules.reminded_by_candidate(before, after, tx),
    )
    proved require kept_reminders

    // ## Replies

    kept_authors = tx.keeps_rule(
      "only the referee writes their reply",
      rules.written_by_referee(before, after, tx),
    )
    proved require kept_authors

    kept_replies = tx.keeps_rule("nobody can drop a reply", rules.replies_stay(before, after))
    proved require kept_replies
  }

  // ## Invariants

  // A release also tests these on the rows that it starts with.
  fn invariants(before: State, after: State, edit checks: saved_state.Checks) {
    kept_parents =
      checks.keeps_rule("every row belongs to a check", rules.new_rows_have_parents(before, after))
    proved require kept_parents

    // This one isn't proved, since a proof can't assume that the stored rows agree with each other.
    checks.guard_rule(
      "nothing is left of what's deleted",
      rules.nothing_is_left_behind(before, after),
    )
  }
}
