// The jobs that staff do. Each person has one, and no role includes another.

// The server library's roles are numbers.
pub const agent_code = 1
pub const screener_code = 2
pub const supervisor_code = 3
pub const admin_code = 4  // The holder of ADMIN_TOKEN manages staff, and isn't one of them.

pub table Role | code: Int {
  agent        | agent_code
  screener     | screener_code
  supervisor   | supervisor_code
}
