// The tables that the server saves. Rows are held in memory, and each change is synced to a log on
// disk before the reply is sent.
part state/questions, state/enforced

import email { Email }
import server/private_rows { Private }
import server/saved_state
import server/store
import ./employers
import ./roles { Role }
import ./rows {
  Account, Check, CheckIndexes, Decline, GivenReference, Job, NamesWanted, Position,
  PositionIndexes, Request, RequestIndexes, Sending, Suggestion, SuggestionIndexes, Tick,
}
import ./rules

pub type State {
  pub accounts: store.Table<Text, Account> = store.Table(),
  pub checks: store.Table<Text, Check, store.InMemory, CheckIndexes> = store.Table(),
  pub positions: store.Table<Text, Position, store.InMemory, PositionIndexes> = store.Table(),
  pub requests: store.Table<Text, Request, store.InMemory, RequestIndexes> = store.Table(),
  pub suggestions: store.Table<Text, Suggestion, store.InMemory, SuggestionIndexes> = store.Table(),

  // These two are kept under a check's id and a position's.
  pub ticks: store.Table<(Text, Text), Tick> = store.Table(),
  pub names_wanted: store.Table<(Text, Text), NamesWanted> = store.Table(),

  // When each check last caused an email of news about referees.
  pub last_news: store.Table<Text, Moment> = store.Table(),

  // A sent history is fixed until it's sent back, so that's when it's copied here. The key is its
  // check's id and a number, which counts from 0.
  pub sendings: store.Table<(Text, Int), Sending> = store.Table(),

  // These are kept under their request's id, and their owner is the referee's account.
  pub references: store.Table<Text, Private<GivenReference>> = store.Table(),
  pub declines: store.Table<Text, Private<Decline>> = store.Table(),
}

pub State is store.Tables

pub const database = saved_state.Database<State>.new()
