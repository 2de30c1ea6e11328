// The jobs that staff do. Each person has one, and no role includes another.

// `code` stands for the role in the server library, whose roles are numbers.
pub table Role | code: Int {
  agent        | 1
  screener     | 2
  supervisor   | 3
}

// The holder of ADMIN_TOKEN manages staff, and isn't one of them.
pub const admin_code = 4
