// Small jobs on any kind of list.

// Takes the item out if it's there, and otherwise adds it.
pub fn toggle<T: Equal + Copy + Owned>(edit items: List<T>, item: T) {
  if items.has(item) { items.retain(other => other != item) } else { items.push(item) }
}
