// Shelves, products and deals are known by their positions in the shop's lists.

pub fn all<T>(items: [T]) -> List<Int> { List.filled_by(items.size, at => at) }

pub fn matching<T>(items: [T], is_wanted: fn(T) -> Bool) -> List<Int> {
  claim result
    == range_list(0, items.size).filter(at => items.get(at) is some(item) and is_wanted(item))

  var found = List<Int>()
  for at, item in items {
    if is_wanted(item) { found.push(at) }
  }

  found
}
