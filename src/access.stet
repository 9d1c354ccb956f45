// Who may do what. Everyone who signs in works for the one records office and may read everything.
// A handler's first parameter says whether it's for clerks or only for archivists.
import server/http
import server/saved_state

// A role includes those of a lower rank. The head archivist comes from the server's settings.
pub table Role | rank: Int {
  clerk        | 0
  archivist    | 1
  head         | 2
}

pub type Clerk = http.SignedIn<Text>
pub type Archivist = http.Staff<Text>

pub fn is_archivist(tx: saved_state.Tx) -> Bool { tx.role >= Role.archivist.rank }
