// What the server saves. Rows are held in memory, and each change is synced to a log on disk before
// the reply is sent.
//
// A table that isn't `pub` can only be reached by this module's parts.
part access  // Who may see and do what.
part filing  // Which day everything belongs to.
part rules   // What no change may break.

import time { Date }
import tzdata
import zone { Zone }
import server/backend { User }
import server/members
import server/saved_state { Tx }
import server/store
import ../share/days { Day, StartDate }
import ./roles { Role }

// A form shows the message that follows each `where`.
pub type UserName = Text
  where not it.is_blank() and it.char_count() <= 100, "Enter a name of up to 100 characters."

pub type State {
  pub time_zone: Text = "UTC",  // Everyone's day changes at midnight here.

  // By user id. Show these to others, and not email addresses.
  pub names: store.Table<Text, UserName> = store.Table(),

  // By user id. Having one is what lets a hire into the forum.
  start_dates: store.Table<Text, StartDate> = store.Table(),
}

pub State is store.Tables

pub const database = saved_state.Database<State>.new()

// Users sign in with an email address that they've shown is theirs. Their session is in a cookie.
pub const store_options: saved_state.Options = saved_state.Options {
  members: members.Options {
    token_transport: :cookie,
    names: :confirmed_emails,
    // So that an admin who leaves can be removed by another.
    top_role: Role.admin.rank(),
  },
}
