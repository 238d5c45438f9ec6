// What the server saves, and the rules that it follows. Rows are held in memory, and each change is
// synced to a log on disk before the reply is sent.
import email { Email }
import server/members
import server/private_rows { Private }
import server/saved_state
import server/store
import ./employers
import ./roles { Role }
import ./rows {
  Account, Check, CheckIndexes, Decline, GivenReference, Job, NamesWanted, Position,
  PositionIndexes, Request, RequestIndexes, Sending, Suggestion, SuggestionIndexes, Tick,
}
import ./rules

pub type State {
  pub accounts: store.Table<Text, Account> = store.Table(),
  pub checks: store.Table<Text, Check, store.InMemory, CheckIndexes> = store.Table(),
  pub positions: store.Table<Text, Position, store.InMemory, PositionIndexes> = store.Table(),
  pub requests: store.Table<Text, Request, store.InMemory, RequestIndexes> = store.Table(),
  pub suggestions: store.Table<Text, Suggestion, store.InMemory, SuggestionIndexes> = store.Table(),

  // These two are kept under a check's id and a position's.
  pub ticks: store.Table<(Text, Text), Tick> = store.Table(),
  pub names_wanted: store.Table<(Text, Text), NamesWanted> = store.Table(),

  // When each check last caused an email of news about referees.
  pub last_news: store.Table<Text, Moment> = store.Table(),

  // A sent history is fixed until it's sent back, so that's when it's copied here. The key is its
  // check's id and a number, which counts from 0.
  pub sendings: store.Table<(Text, Int), Sending> = store.Table(),

  // These are kept under their request's id, and their owner is the referee's account.
  pub references: store.Table<Text, Private<GivenReference>> = store.Table(),
  pub declines: store.Table<Text, Private<Decline>> = store.Table(),
}

pub State is store.Tables

// The rules and the code that they check both call these functions, so only their own claims
// would notice a mistake in them.
pub fn State.has_email(self, account_id: Str, email: Email) -> Bool {
  claim result == (@accounts.row(account_id) is some(account) and account.email == email)

  @accounts.get(account_id)?.email == email
}

pub fn State.is_asked_about(self, position_id: Str) -> Bool {
  claim result == (any id: Text { @requests.row(id)?.position_id == position_id })

  @requests.count_by(it => it.position, position_id) > 0
}

pub fn State.has_request(self, position_id: Str, email: Email) -> Bool {
  claim result == (any id: Text {
    @requests.row(id) is some(request)
      and request.position_id == position_id
      and request.referee.email == email
  })

  about_it = @requests.all_with_key(it => it.position, position_id).values()
  about_it.any(it => it.referee.email == email)
}

// The ids of the positions that an address is suggested for in a check.
pub fn State.where_suggested(self, check_id: Str, email: Email) -> List<Text> {
  claim every position_id: Text {
    result.has(position_id) == (any id: Text {
      @suggestions.row(id) is some(it)
        and it.check_id == check_id
        and it.position_id == position_id
        and it.person.email == email
    })
  }

  in_check = @suggestions.all_with_key(it => it.check, check_id).values()
  in_check.filter(it => it.person.email == email).map(it => it.position_id)
}

// Whether an address has a request in a check that's marked as suggested.
pub fn State.is_marked_suggested(self, check_id: Str, email: Email) -> Bool {
  claim result == (any id: Text {
    @requests.row(id) is some(it)
      and it.check_id == check_id
      and it.referee.email == email
      and it.origin == :suggested
  })

  in_check = @requests.all_with_key(it => it.check, check_id).values()
  in_check.any(it => it.referee.email == email and it.origin == :suggested)
}

pub fn State.awaits_names(self, check_id: Str) -> Bool {
  claim result == (any id: Text { @names_wanted.row((check_id, id))?.answer == :waiting })

  @names_wanted.all().under(check_id).keys().any(key => @names_wanted.get(key)?.answer == :waiting)
}

// A hold is worked out from the ticks each time, so that it follows every edit to the history.
pub fn State.is_on_hold(self, position_id: Str) -> Bool {
  claim result
    == (@positions.row(position_id) is some(own) and any id: Text {
      @ticks.row((own.check_id, id)) is not none
        and @positions.row(id) is some(ticked)
        and employers.key(ticked.job.employer) == employers.key(own.job.employer)
    })

  position = @positions.get(position_id) else return false
  employer = employers.key(position.job.employer)
  @ticks.all().under(position.check_id).keys().any(((_, id)) => {
    @positions.get(id) is some(ticked) and employers.key(ticked.job.employer) == employer
  })
}

// Returns the employer whose hold forbids this request, and any reminder of it.
pub fn State.hold_against(self, request: Request) -> Text? {
  claim (result is none)
    == (not @is_on_hold(request.position_id) and every id: Text {
      if @suggestions.row(id) is some(it)
          and it.check_id == request.check_id
          and it.person.email == request.referee.email {
        not @is_on_hold(it.position_id)
      }
    })

  position_ids = [request.position_id] + @where_suggested(request.check_id, request.referee.email)
  held = try position_ids.first_where(id => @is_on_hold(id))
  @positions.get(held)?.job.employer
}

pub fn State.has_reply(self, request_id: Str) -> Bool {
  claim result == (@references.row(request_id) is not none or @declines.row(request_id) is not none)

  @references.has(request_id) or @declines.has(request_id)
}

// Whether an open check asks this address for a history or a reference.
pub fn State.has_asked(self, email: Email) -> Bool {
  claim result == (any id: Text {
    (@checks.row(id) is some(about) and about.candidate.email == email and not about.is_closed)
      or (@requests.row(id) is some(request)
        and request.referee.email == email
        and @checks.row(request.check_id)?.is_closed == false)
  })

  about_them = @checks.all_with_key(it => it.candidate, "{email}").values()
  to_them = @requests.all_with_key(it => it.referee, "{email}").values()
  about_them.any(it => not it.is_closed)
    or to_them.any(it => @checks.get(it.check_id)?.is_closed == false)
}

// A check's history as it stands, by position id.
pub fn State.jobs_in(self, check_id: Str) -> Map<Text, Job> {
  claim every id: Text {
    if @positions.row(id) is some(position) and position.check_id == check_id {
      result.get(id) == position.job
    } else {
      not result.has(id)
    }
  }

  saved = @positions.all_with_key(it => it.check, check_id).to_list()
  Map.of(saved, ((id, position)) => (id, position.job))
}

pub fn remove_all<V: Copy + Owned, By: store.Indexes<Text, V>>(
  edit table: store.Table<Text, V, store.InMemory, By>,
  ids: [Text],
) {
  claim every id: Text {
    if ids.has(id) { table.row(id) is none } else { identical(table.row(id), (old table).row(id)) }
  }

  for id in ids { table.remove(id) }
}

pub const database = saved_state.Database<State>.new()

// Users sign in with an email address that they've shown is theirs. Their session is in a cookie.
pub const store_options: saved_state.Options = saved_state.Options {
  members: members.Options {
    token_transport: :cookie,
    names: :confirmed_emails,
    // So that an admin who leaves can be removed by another.
    top_role: Role.admin.rank(),
    max_hourly_sign_ups_per_ip: 60,
  },

  // The answer to each change is held for a day, so this sets how much memory one account can
  // take.
  max_idempotency_keys_per_caller: 2_000,
}

pub State is saved_state.Stored {
  keeps_members = true
  keeps_jobs = true
  staff_role = Role.admin.rank()  // The lowest rank for an export that takes `Staff`.

  // This runs after every change, whichever mutation, job or sign-up made it. Each `keeps_rule` is
  // also proved for all of them, including any that's added later.
  fn rules(before: State, after: State, edit tx: saved_state.Tx) {
    // A new table won't compile until it's listed here.
    State {
      accounts: _,
      checks: _,
      positions: _,
      requests: _,
      suggestions: _,
      ticks: _,
      names_wanted: _,
      last_news: _,
      sendings: _,
      references: _,
      declines: _,
    } = after

    kept_details = tx.keeps_rule(
      "only an admin can set someone else's details",
      rules.only_own_details(before, after, tx),
    )
    proved require kept_details

    kept_emails =
      tx.keeps_rule("nobody takes over another address", rules.emails_are_fixed(before, after))
    proved require kept_emails

    kept_strangers_out = tx.keeps_rule(
      "nobody gets an account without being asked or invited",
      rules.joined_when_asked(before, after, tx),
    )
    proved require kept_strangers_out

    // This one isn't proved, since it rests on how the library names a new member.
    tx.guard_rule(
      "an account has the address that it signs in with",
      rules.emails_are_sign_in_names(before, after, tx),
    )

    kept_opener = tx.keeps_rule(
      "only a recruiter opens a check, and in their own name",
      rules.opened_by_recruiter(before, after, tx),
    )
    proved require kept_opener

    kept_parties = tx.keeps_rule(
      "a check's recruiter and candidate never change",
      rules.parties_are_fixed(before, after),
    )
    proved require kept_parties

    kept_apart =
      tx.keeps_rule("nobody checks themselves", rules.nobody_checks_themselves(before, after))
    proved require kept_apart

    kept_control =
      tx.keeps_rule("only its recruiter runs a check", rules.run_by_recruiter(before, after, tx))
    proved require kept_control

    kept_closed = tx.keeps_rule(
      "a closed check is fixed, and only a closed one is deleted",
      rules.closed_checks_are_fixed(before, after),
    )
    proved require kept_closed

    kept_sender = tx.keeps_rule(
      "only the candidate sends their history",
      rules.sent_by_candidate(before, after, tx),
    )
    proved require kept_sender

    kept_history = tx.keeps_rule(
      "only the candidate writes their history, until they send it",
      rules.written_by_candidate(before, after, tx),
    )
    proved require kept_history

    kept_past = tx.keeps_rule(
      "no position reaches into the future",
      rules.positions_are_past(before, after, tx),
    )
    proved require kept_past

    kept_positions = tx.keeps_rule(
      "a position that a referee was asked about stays",
      rules.asked_positions_stay(before, after),
    )
    proved require kept_positions

    kept_sent = tx.keeps_rule(
      "a sent history is kept before it can change",
      rules.sent_histories_are_kept(before, after),
    )
    proved require kept_sent

    kept_sendings = tx.keeps_rule(
      "nobody makes up, edits or drops a sending",
      rules.sendings_are_fixed(before, after),
    )
    proved require kept_sendings

    kept_suggesting = tx.keeps_rule(
      "only the candidate suggests people",
      rules.suggested_by_candidate(before, after, tx),
    )
    proved require kept_suggesting

    kept_others = tx.keeps_rule(
      "neither the candidate nor the recruiter is suggested",
      rules.suggestions_are_outsiders(before, after),
    )
    proved require kept_others

    kept_suggestions = tx.keeps_rule(
      "a suggestion is never edited, and stays while it has a request",
      rules.asked_suggestions_stay(before, after),
    )
    proved require kept_suggestions

    kept_names = tx.keeps_rule(
      "only the recruiter asks for names, once in 24 hours, and only the candidate answers",
      rules.names_are_asked_and_answered(before, after, tx),
    )
    proved require kept_names

    kept_news =
      tx.keeps_rule("only the candidate has news", rules.news_is_from_candidate(before, after, tx))
    proved require kept_news

    kept_ticks = tx.keeps_rule(
      "only the candidate ticks or unticks a position",
      rules.ticked_by_candidate(before, after, tx),
    )
    proved require kept_ticks

    kept_holds = tx.keeps_rule(
      "no request or reminder is made against a hold",
      rules.holds_are_respected(before, after),
    )
    proved require kept_holds

    kept_asking =
      tx.keeps_rule("only the recruiter asks referees", rules.asked_by_recruiter(before, after, tx))
    proved require kept_asking

    kept_outsiders = tx.keeps_rule(
      "neither the candidate nor the recruiter is a referee",
      rules.referees_are_outsiders(before, after),
    )
    proved require kept_outsiders

    kept_requests = tx.keeps_rule(
      "a request is never moved to another referee or position",
      rules.requests_are_fixed(before, after),
    )
    proved require kept_requests

    kept_picks = tx.keeps_rule(
      "nobody is newly marked independent in a check that marks them as suggested",
      rules.picks_are_not_independent(before, after),
    )
    proved require kept_picks

    kept_marks = tx.keeps_rule(
      "a request is marked truly as it's made, and the mark never changes",
      rules.marks_are_true(before, after),
    )
    proved require kept_marks

    kept_reminders = tx.keeps_rule(
      "only the candidate sends their reminder, once in 72 hours",
      rules.reminded_by_candidate(before, after, tx),
    )
    proved require kept_reminders

    kept_authors = tx.keeps_rule(
      "only the referee writes their reply",
      rules.written_by_referee(before, after, tx),
    )
    proved require kept_authors

    kept_replies = tx.keeps_rule("nobody can drop a reply", rules.replies_stay(before, after))
    proved require kept_replies
  }

  // A release also tests these on the rows that it starts with.
  fn invariants(before: State, after: State, edit checks: saved_state.Checks) {
    kept_parents =
      checks.keeps_rule("every row belongs to a check", rules.new_rows_have_parents(before, after))
    proved require kept_parents

    // This one isn't proved, since a proof can't assume that the stored rows agree with each other.
    checks.guard_rule(
      "nothing is left of what's deleted",
      rules.nothing_is_left_behind(before, after),
    )
  }
}
