// Who may do what. A route says whom it's for by the type of its caller.
import json { Json }
import server/http
import server/verbs

// Each role may do all that the ones above it may. Someone who has only signed up is a visitor, and
// can do no more than a stranger. The level is what server/members stores.
pub table Role | level: Int {
  visitor      | 0
  designer     | 1
  lead         | 2
}

pub Role is Json

pub fn role_at(level: Int) -> Role {
  Role.all.first_where(role => role.level == level) else panic("only a Role's level is ever stored")
}

// A designer or a lead. main.stet sets `staff_role` to a designer's level.
pub type Designer = http.Staff<Text>

// 2 is a lead's level.
pub type Lead = verbs.HasRole<Text, 2>
