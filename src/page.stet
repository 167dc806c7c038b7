// Part of a long list. A stack that overflowed can have a million frames, and there may be no room
// for a copy of them all, so whatever holds such a list cuts the page itself.

// The most items that a reply lists.
pub const page_size = 100

// `total` is the size of the whole list.
pub data Page<T> { items: List<T>, total: Int }
