// A lemma about lists that std doesn't have.

pub proof fn filter_twice<T: Exact>(
  items: [T],
  first: fn(T) -> Bool,
  second: fn(T) -> Bool,
  both: fn(T) -> Bool,
) {
  require every item in items { both(item) == (first(item) and second(item)) }
  claim items.filter(first).filter(second) == items.filter(both)

  if not items.is_empty() { filter_twice(items[..items.size - 1], first, second, both) }
}
