// Another tab may save while a form is open. So a form saves just what was edited in it, and takes
// the rest from the latest that's saved.

pub fn merged<T: Equal + Copy>(opened: T, edited: T, latest: T) -> T {
  if edited == opened { latest } else { edited }
}

// If nobody else has changed the set, this is the edited one, in its order.
pub fn merged_set<K: Key + Copy>(opened: Set<K>, edited: Set<K>, latest: Set<K>) -> Set<K> {
  claim every item: K {
    is_edited = edited.has(item) != opened.has(item)
    result.has(item) == if is_edited { edited.has(item) } else { latest.has(item) }
  }

  edited.difference(opened.difference(latest)).union(latest.difference(opened))
}
