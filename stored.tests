// A stored index's tests are in stored/simulated/. This lets them see two things that users can't.

pub fn has_waiting_changes<T: Owned + Bytes<Anywhere>>(index: StoredIndex<T>) -> Bool {
  not index.uncommitted.is_empty()
}

// Returns the number of the log that commits aren't added to.
pub fn spare_log(index: StoredIndex<Text>) -> Int { 1 - index.store.head.log }
