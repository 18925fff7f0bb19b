// Who may do what. A route says whom it's for by the type of its caller.
import server/http

// Each role may do all that the ones above it may. Someone who has only signed up is a visitor, and
// can do no more than a stranger. The level is what server/members stores.
pub table Role | level: Int {
  visitor      | 0
  designer     | 1
  lead         | 2
}

// A designer or a lead. main.stet sets `staff_role` to a designer's level.
pub type Designer = http.Staff<Text>
