// Who may do what. Handlers ask here, and don't test the caller themselves.
import server/http
import server/verbs

// An account's role is stored as its rank, and a higher one includes those below it.
pub table Role | rank: Int {
  designer     | 0
  maintainer   | 1
  admin        | 2
}

pub fn Role.of_rank(rank: Int) -> Role {
  Role.all.first_where(role => role.rank == rank) else panic("only a Role's rank is ever stored")
}

pub type Admin = http.Staff<Text>
pub type Maintainer = verbs.HasRole<Text, 1>
