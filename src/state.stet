// What the server saves, and the rules that it follows. Rows are held in memory, and each change is
// synced to a log on disk before the reply is sent.
import server/members
import server/saved_state
import server/store
import ../share/words { Contact, JobTitle, Name }
import ./roles { Role }
import ./rules

// One recruiter's look at one candidate, who has applied for `vacancy`.
pub data Check { recruiter_id: Text, candidate: Contact, vacancy: JobTitle, opened_at: Moment }

pub data CheckIndexes { recruiter: store.Index<Text> }

pub CheckIndexes is store.Indexes<Text, Check> {
  fn add_keys(edit self, _id: Text, check: Check) { @recruiter.add(check.recruiter_id) }
}

pub type State {
  pub names: store.Table<Text, Name> = store.Table(),  // by account id
  pub checks: store.Table<Text, Check, store.InMemory, CheckIndexes> = store.Table(),
}

pub State is store.Tables

pub const database = saved_state.Database<State>.new()

// Users sign in with an email address that they've shown is theirs. Their session is in a cookie.
pub const store_options: saved_state.Options = saved_state.Options {
  members: members.Options {
    token_transport: :cookie,
    names: :confirmed_emails,
    // So that an admin who leaves can be removed by another. Any admin can then demote or disable
    // the rest, so say that in your README.
    top_role: Role.admin.rank(),
  },
}

pub State is saved_state.Stored {
  keeps_members = true
  keeps_jobs = true
  staff_role = Role.admin.rank()  // The lowest rank for an export that takes `Staff`.

  // This runs after every change, whichever mutation, job or sign-up made it. Each rule is also
  // proved for all of them, including any that's added later.
  fn rules(before: State, after: State, edit tx: saved_state.Tx) {
    // A new table won't compile until it's listed here.
    State { names: _, checks: _ } = after

    kept_details = tx.keeps_rule(
      "only an admin can set someone else's name",
      rules.only_own_details(before, after, tx),
    )
    proved require kept_details

    kept_opener = tx.keeps_rule(
      "only a recruiter opens a check, and in their own name",
      rules.opened_by_recruiter(before, after, tx),
    )
    proved require kept_opener

    kept_parties = tx.keeps_rule(
      "a check's recruiter and candidate never change",
      rules.parties_are_fixed(before, after),
    )
    proved require kept_parties
  }
}
