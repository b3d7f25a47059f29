// One observation on the recorder, and how much of it has reached Earth.
import server/store
import ./catalog { Entry }

pub type Name = Text where is_name(it)
pub type Priority = Int where 0 <= it <= 255  // A higher number is more important.

fn is_name(text: Str) -> Bool {
  1 <= text.size <= 64
    and text.bytes.all(c => c is 'a'..='z' | 'A'..='Z' | '0'..='9' | '-' | '_' | '.')
}

pub type Observation { pub readonly entry: Entry, pub priority: Priority }

pub Observation is store.Row

pub fn Observation.new(entry: Entry, priority: Priority) -> Observation {
  Observation { entry, priority }
}
