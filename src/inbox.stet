// What a user has been asked for, as a candidate or as a referee.
import server/backend { User }
import ../share/words { isolated, position_label }
import ./access
import ./account
import ./state { State }

pub type Kind = history | reference

pub type Progress = to_do | sent | declined | closed

// `id` is a history's check, or a reference's request. `title` is a whole phrase, ready to show.
pub data Task { key id: Text, kind: Kind, title: Text, recruiter: Text, progress: Progress }

// What's still to do comes first, and then the newest.
export query list(user: User, db: State) -> List<Task> {
  tasks = histories(db, user) + references(db, user)
  tasks.sorted_by(task => task.id).reversed().sorted_by(task => task.progress is not :to_do)
}

fn histories(db: State, user: User) -> List<Task> {
  access.checks_of_candidate(db, user).map(((id, saved)) => Task {
    id,
    kind: :history,
    title: "Your work history, for {isolated(saved.vacancy)}",
    recruiter: account.name_of(db, saved.recruiter_id),
    progress: if saved.is_closed {
      :closed
    } else if saved.history is :sent and not db.awaits_names(id) {
      :sent
    } else {
      :to_do
    },
  })
}

fn references(db: State, user: User) -> List<Task> {
  access.request_ids_of_referee(db, user).map(id => {
    own = access.as_referee(db, user, id) catch _ { panic("these requests are the user's own") }
    Task {
      id,
      kind: :reference,
      title: "A reference for {isolated(own.candidate)}, {position_label(own.title, own.employer)}",
      recruiter: account.name_of(db, own.recruiter_id),
      progress: match own.reply {
        _ if own.is_closed => :closed
        :waiting => :to_do
        :given(_, _) => :sent
        :declined(_) => :declined
      },
    }
  })
}
