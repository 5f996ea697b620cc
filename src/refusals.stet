// Why a request was refused. Each case that holds one name holds that of the part.
pub type Refusal =
  | not_a_point(Text)
  | tag_in_use(point: Text, tag: Text)
  | no_such_lock(point: Text, tag: Text)
  | not_locked(Text)
  | still_energized(Text)

Refusal is Shown {
  fn text(self) -> Text {
    match self {
      :not_a_point(name) => "{name} isn't reported as an isolation point"
      :tag_in_use(point, tag) => "{point} already has a lock tagged {tag}"
      :no_such_lock(point, tag) => "{point} has no lock tagged {tag}"
      :not_locked(point) => "{point} has to be locked before it's tested dead"
      :still_energized(point) => "{point} is reported as energized"
    }
  }
}
