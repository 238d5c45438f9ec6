// What the code asks of the saved rows. The rules and the code that they check both call these
// functions, so only their own claims would notice a mistake in them.
part of state

// ## People

pub fn State.has_email(self, account_id: Str, email: Email) -> Bool {
  claim result == (@accounts.row(account_id) is some(account) and account.email == email)

  @accounts.get(account_id)?.email == email
}

// Whether an open check asks this address for a history or a reference.
pub fn State.has_asked(self, email: Email) -> Bool {
  claim result == (any id: Text {
    (@checks.row(id) is some(about) and about.candidate.email == email and not about.is_closed)
      or (@requests.row(id) is some(request)
        and request.referee.email == email
        and @checks.row(request.check_id)?.is_closed == false)
  })

  about_them = @checks.all_with_key(it => it.candidate, "{email}").values()
  to_them = @requests.all_with_key(it => it.referee, "{email}").values()
  about_them.any(it => not it.is_closed)
    or to_them.any(it => @checks.get(it.check_id)?.is_closed == false)
}

// ## Histories

// A check's history as it stands, by position id.
pub fn State.jobs_in(self, check_id: Str) -> Map<Text, Job> {
  claim every id: Text {
    if @positions.row(id) is some(position) and position.check_id == check_id {
      result.get(id) == position.job
    } else {
      not result.has(id)
    }
  }

  saved = @positions.all_with_key(it => it.check, check_id).to_list()
  Map.of(saved, ((id, position)) => (id, position.job))
}

// ## Requests and replies

pub fn State.is_asked_about(self, position_id: Str) -> Bool {
  claim result == (any id: Text { @requests.row(id)?.position_id == position_id })

  @requests.count_by(it => it.position, position_id) > 0
}

pub fn State.has_request(self, position_id: Str, email: Email) -> Bool {
  claim result == (any id: Text {
    @requests.row(id) is some(request)
      and request.position_id == position_id
      and request.referee.email == email
  })

  about_it = @requests.all_with_key(it => it.position, position_id).values()
  about_it.any(it => it.referee.email == email)
}

pub fn State.has_reply(self, request_id: Str) -> Bool {
  claim result == (@references.row(request_id) is not none or @declines.row(request_id) is not none)

  @references.has(request_id) or @declines.has(request_id)
}

// ## Suggestions, marks and names

// The ids of the positions that an address is suggested for in a check.
pub fn State.where_suggested(self, check_id: Str, email: Email) -> List<Text> {
  claim every position_id: Text {
    result.has(position_id) == (any id: Text {
      @suggestions.row(id) is some(it)
        and it.check_id == check_id
        and it.position_id == position_id
        and it.person.email == email
    })
  }

  in_check = @suggestions.all_with_key(it => it.check, check_id).values()
  in_check.filter(it => it.person.email == email).map(it => it.position_id)
}

// Whether an address has a request in a check that's marked as suggested.
pub fn State.is_marked_suggested(self, check_id: Str, email: Email) -> Bool {
  claim result == (any id: Text {
    @requests.row(id) is some(it)
      and it.check_id == check_id
      and it.referee.email == email
      and it.origin == :suggested
  })

  in_check = @requests.all_with_key(it => it.check, check_id).values()
  in_check.any(it => it.referee.email == email and it.origin == :suggested)
}

pub fn State.awaits_names(self, check_id: Str) -> Bool {
  claim result == (any id: Text { @names_wanted.row((check_id, id))?.answer == :waiting })

  @names_wanted.all().under(check_id).keys().any(key => @names_wanted.get(key)?.answer == :waiting)
}

// ## Holds

// A hold is worked out from the ticks each time, so that it follows every edit to the history.
pub fn State.is_on_hold(self, position_id: Str) -> Bool {
  claim result
    == (@positions.row(position_id) is some(own) and any id: Text {
      @ticks.row((own.check_id, id)) is not none
        and @positions.row(id) is some(ticked)
        and employers.key(ticked.job.employer) == employers.key(own.job.employer)
    })

  position = @positions.get(position_id) else return false
  employer = employers.key(position.job.employer)
  @ticks.all().under(position.check_id).keys().any(((_, id)) => {
    @positions.get(id) is some(ticked) and employers.key(ticked.job.employer) == employer
  })
}

// Returns the employer whose hold forbids this request, and any reminder of it.
pub fn State.hold_against(self, request: Request) -> Text? {
  claim (result is none)
    == (not @is_on_hold(request.position_id) and every id: Text {
      if @suggestions.row(id) is some(it)
          and it.check_id == request.check_id
          and it.person.email == request.referee.email {
        not @is_on_hold(it.position_id)
      }
    })

  position_ids = [request.position_id] + @where_suggested(request.check_id, request.referee.email)
  held = try position_ids.first_where(id => @is_on_hold(id))
  @positions.get(held)?.job.employer
}
