// Why a request was refused. Each case that holds one unlabeled name holds that of the part.
pub type Refusal =
  | no_answer(controllers: List<Text>)
  | not_a_point(Text)
  | tag_in_use(point: Text, tag: Text)
  | no_such_lock(point: Text, tag: Text)
  | not_locked(Text)
  | still_energized(Text)
  | not_equipment(Text)
  | not_isolated(path: List<Text>)
  | lock_in_use(point: Text, permit_numbers: List<Int>)
  | permit_not_open
  | link_still_reported(from: Text, to: Text)
  | no_such_link(from: Text, to: Text)
  | not_saved
  | taken_over
  | not_loaded
  | damaged_record
  | same_tag(tag: Text)
  | no_locks(tag: Text)

Refusal is Shown {
  fn text(self) -> Text {
    match self {
      :no_answer(controllers) => "no answer from {controllers.join(", ")}"
      :not_a_point(name) => "{name} isn't reported as an isolation point"
      :tag_in_use(point, tag) => "{point} already has a lock tagged {tag}"
      :no_such_lock(point, tag) => "{point} has no lock tagged {tag}"
      :not_locked(point) => "{point} has to be locked before it's tested dead"
      :still_energized(point) => "{point} is reported as energized"
      :not_equipment(name) => "{name} isn't reported as equipment"
      :not_isolated(path) => "no verified isolation on the path {path.join(" - ")}"
      :lock_in_use(point, numbers) =>
        "{point} is held by open permits: {numbers.map(n => "{n}").join(", ")}"
      :permit_not_open => "the permit is closed, or came from another tracker"
      :link_still_reported(from, to) => "the link {from} - {to} is still reported"
      :no_such_link(from, to) => "there's no link {from} - {to}"
      :not_saved => "the record was not saved"
      :taken_over => "a newer tracker has taken over the store"
      :not_loaded => "the store couldn't load the record"
      :damaged_record => "the record is damaged"
      :same_tag(tag) => "{tag} is both the outgoing and the incoming tag"
      :no_locks(tag) => "no lock is tagged {tag}"
    }
  }
}
