// How a script fails for a wrong answer.

pub data Wrong { problem: Text }

Wrong is Shown {
  fn text(self) -> Text { @problem }
}

pub fn ensure(is_true: Bool, problem: Str) {
  if not is_true { fail Wrong { problem } }
}
