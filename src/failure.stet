// The ways that a run can fail, and the exit code for each.

pub table Problem | exit_code: u8 {
  no_menu         | 1
  bad_input       | 2
  no_report       | 3
  not_saved       | 3
}

pub data Failure { problem: Problem, message: Text }
