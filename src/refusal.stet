// Why a request was refused. A client gets this as `error CODE MESSAGE`.

// README.md explains each code.
pub type Code = unknown | syntax | bad_trace | missing | limit | full | traveling | not_traveling

pub data Refusal { code: Code, message: Text }

pub fn refuse(code: Code, message: Str) -> never { fail Refusal { code, message } }

pub fn Refusal.line(self) -> Text { "error {@code.name} {@message}\n" }
