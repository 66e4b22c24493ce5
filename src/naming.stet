// Says which children the user means by `--service`.
import ./units { Pid }

// A pid if it has only digits, and otherwise a whole name.
pub type Who = Text where not it.is_empty(), "can't be empty"

pub fn matches(who: Str, pid: Pid, name: Str) -> Bool {
  if who.bytes.all(byte => byte.is_digit()) { who.to_int() == Int(pid) } else { who == name }
}

pub fn picks(named: [Who], pid: Pid, name: Str) -> Bool {
  named.any(who => matches(who, pid, name))
}
