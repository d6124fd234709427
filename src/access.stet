// Who may do what. Handlers ask here, and don't test the caller themselves.
import server/http

// An account's role is stored as a rank, and a higher one includes those below it.
pub const admin_rank = 2

pub type Admin = http.Staff<Text>
