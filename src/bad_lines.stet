// The failure of everything that reads one of the office's files.
pub data BadLine { line: Int, problem: Text }
